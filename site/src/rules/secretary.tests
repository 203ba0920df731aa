import ./scenes { gold_saber, jade_clock, scene }

// Aurelle showed both treasures to Tulpen, and gave them to Kinsai, who gave them to you.
fn with_secrets() -> Game {
  var game = scene([(jade_clock, :court(:aurelle), 50), (gold_saber, :court(:aurelle), 50)])
  for id in [jade_clock, gold_saber] {
    game.treasures.show(id, :tulpen)
    game.treasures.hand_over(id, game.treasure(id).holder(), :court(:kinsai), 1)
    game.treasures.hand_over(id, :court(:kinsai), :you, 2)
  }

  game
}

test "at first you know only who gave you a treasure" {
  clock = with_secrets().treasure(jade_clock)
  expect known_stays(clock) == [
    KnownStay { holder: none, since: 0, guests: [none] },
    KnownStay { holder: :court(:kinsai), since: 1, guests: [] },
    KnownStay { holder: :you, since: 2, guests: [] },
  ]
  expect Court.all.filter(court => advice(clock, court) != :unsure) == [:kinsai]
}

test "the secretary traces one treasure a month" {
  var game = with_secrets()
  inquire(edit game, jade_clock)
  expect Court.all.map(court => advice(game.treasure(jade_clock), court))
    == [:owned_it, :safe, :safe, :safe, :owned_it, :safe, :saw_it, :safe]
  expect inquire(edit game, jade_clock) fails Refusal.already_done
  expect inquire(edit game, gold_saber) fails Refusal.once_a_month
}

test "tracing tells nothing of where a treasure goes afterward" {
  var game = with_secrets()
  inquire(edit game, jade_clock)
  for court in [Court.serenza, :zaffara, :borovia] {
    game.treasures.hand_over(jade_clock, game.treasure(jade_clock).holder(), :court(court), 3)
  }

  game.treasures.show(jade_clock, :dunmarrow)
  game.treasures.hand_over(jade_clock, :court(:borovia), :you, 4)

  clock = game.treasure(jade_clock)
  expect known_stays(clock)[3..] == [
    KnownStay { holder: :court(:serenza), since: 3, guests: [] },
    KnownStay { holder: none, since: 3, guests: [] },
    KnownStay { holder: :court(:borovia), since: 3, guests: [none] },
    KnownStay { holder: :you, since: 4, guests: [] },
  ]
  expect Court.all.filter(court => advice(clock, court) == :unsure)
    == [:dunmarrow, :hochstolz, :zaffara]
}
