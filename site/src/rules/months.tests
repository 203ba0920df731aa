import ./scenes { scene }

test "treaties pay each month" {
  var game = scene([])
  game.relation(:kinsai).has_treaty = true
  game.relation(:tulpen).has_treaty = true
  for _ in 0..2 { advance(edit game) }
  expect game.purse == 80
}
