import ./scenes { scene }

expect [-1, 0, 30, 59, 60, 500].map(credit => bow(:tulpen, credit)) == [-12, 0, 40, 78, 80, 80]

test "a treaty is bought once, and pays while its court is on good terms" {
  var game = scene([])
  game.relation(:tulpen).credit = 59
  expect sign(edit game, :tulpen) fails Refusal.no_treaty_on_offer
  expect income(game) == 0

  game.relation(:tulpen).credit = 60
  sign(edit game, :tulpen)
  expect game.relation(:tulpen).credit == 0 and game.treaty_count() == 1 and income(game) == 10

  game.relation(:tulpen).credit = 60
  expect sign(edit game, :tulpen) fails Refusal.no_treaty_on_offer
  game.relation(:tulpen).credit = -1
  expect income(game) == 0
}
