test "you arrive with three vases that nobody has seen" (seed: u32) {
  var rng = random.new(seed)
  cupboard = deal(edit rng).held_by(:you)

  expect cupboard.map(vase => "{vase.name()} {vase.worth()}")
    == ["Porcelain Vase 24", "Copper Vase 20", "Lacquer Vase 20"]
  expect cupboard.all(vase => Court.all.all(court => not vase.history.is_remembered_by(court)))
}

test "each court starts with seven treasures, and the dealer with five damaged ones" (seed: u32) {
  var rng = random.new(seed)
  treasures = deal(edit rng)

  for court in Court.all { expect treasures.held_by(:court(court)).size == 7 }
  expect treasures.held_by(:dealer).count(item => item.condition != :perfect) == 5
}

test "every past is dated before you came, and none of it has been traced" (seed: u32) {
  var rng = random.new(seed)
  for item in deal(edit rng).items {
    expect item.traced == 0 and item.history.stays.all(stay => stay.since == 0)
  }
}
