import ./scenes { jade_clock, scene }

fn with_clock_from_kinsai() -> Game {
  var game = scene([(jade_clock, :court(:kinsai), 200)])
  game.treasures.hand_over(jade_clock, game.treasure(jade_clock).holder(), :you, 1)
  game.purse = 100
  game
}

test "guests remember the centerpiece, and its giver is flattered" {
  var game = with_clock_from_kinsai()
  host(edit game, jade_clock, [:kinsai, :tulpen, :tulpen])

  expect game.purse == 70 and game.is_yours(jade_clock)
  expect Court.all.map(court => game.relation(court).credit) == [0, 0, 0, 0, 24, 0, 7, 0]
  expect game.treasure(jade_clock).history.latest().guests == [:kinsai, :tulpen]
  expect credit_from(game.treasure(jade_clock), :kinsai) == 1
  expect host(edit game, jade_clock, [:aurelle]) fails Refusal.once_a_month
}

test "a dinner needs one to three guests, and the money to feed them" {
  var game = with_clock_from_kinsai()
  expect host(edit game, jade_clock, []) fails Refusal.wrong_guest_count
  expect host(edit game, jade_clock, Court.all[..4]) fails Refusal.wrong_guest_count
  game.purse = 19
  expect host(edit game, jade_clock, [:kinsai]) fails Refusal.too_poor
  expect not game.has_dined
}
