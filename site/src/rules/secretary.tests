import ./scenes { gold_saber, jade_clock, scene }

// Aurelle showed both treasures to Tulpen, and gave them to Kinsai, who gave them to you.
fn with_secrets() -> Game {
  var game = scene([(jade_clock, :court(:aurelle), 50), (gold_saber, :court(:aurelle), 50)])
  for id in [jade_clock, gold_saber] {
    game.treasures.show(id, :tulpen)
    game.treasures.hand_over(id, game.treasure(id).holder(), :court(:kinsai), 1)
    game.treasures.hand_over(id, :court(:kinsai), :you, 2)
  }

  game
}

test "at first you know only who gave you a treasure" {
  clock = with_secrets().treasure(jade_clock)
  expect known_stays(clock) == [
    KnownStay { holder: none, since: 0, guests: [none] },
    KnownStay { holder: :court(:kinsai), since: 1, guests: [] },
    KnownStay { holder: :you, since: 2, guests: [] },
  ]
  expect Court.all.filter(court => advice(clock, court) != :unsure) == [:kinsai]
}

test "the secretary traces one treasure a month" {
  var game = with_secrets()
  inquire(edit game, jade_clock)
  expect Court.all.map(court => advice(game.treasure(jade_clock), court))
    == [:owned_it, :safe, :safe, :safe, :owned_it, :safe, :saw_it, :safe]
  expect inquire(edit game, jade_clock) fails Refusal.already_done
  expect inquire(edit game, gold_saber) fails Refusal.once_a_month
}

test "tracing tells nothing of where a treasure goes afterward" {
  var game = with_secrets()
  inquire(edit game, jade_clock)
  for court in [Court.serenza, :zaffara, :borovia] {
    game.treasures.hand_over(jade_clock, game.treasure(jade_clock).holder(), :court(court), 3)
  }

  game.treasures.show(jade_clock, :dunmarrow)
  game.treasures.hand_over(jade_clock, :court(:borovia), :you, 4)

  clock = game.treasure(jade_clock)
  expect known_stays(clock)[3..] == [
    KnownStay { holder: :court(:serenza), since: 3, guests: [] },
    KnownStay { holder: none, since: 3, guests: [] },
    KnownStay { holder: :court(:borovia), since: 3, guests: [none] },
    KnownStay { holder: :you, since: 4, guests: [] },
  ]
  expect Court.all.filter(court => advice(clock, court) == :unsure)
    == [:dunmarrow, :hochstolz, :zaffara]
}

test "a present given at a celebration names its giver, host and onlooker, and keeps other gaps" {
  var game = scene([(jade_clock, :court(:tulpen), 50)])
  game.treasures.hand_over(jade_clock, game.treasure(jade_clock).holder(), :court(:dunmarrow), 1)
  game.treasures.show(jade_clock, :borovia)
  game.treasures.hand_over_in_public(jade_clock, :dunmarrow, :serenza, :kinsai, 9)

  // The host shows it to the onlooker again, and that dinner is as secret as any other.
  game.treasures.show(jade_clock, :kinsai)
  game.treasures.hand_over(jade_clock, :court(:serenza), :court(:aurelle), 10)

  clock = game.treasure(jade_clock)
  expect known_stays(clock) == [
    KnownStay { holder: none, since: 0, guests: [] },
    KnownStay { holder: :court(:dunmarrow), since: 1, guests: [none, :kinsai] },
    KnownStay { holder: :court(:serenza), since: 9, guests: [none] },
    KnownStay { holder: none, since: 10, guests: [] },
  ]
  expect Court.all.map(court => advice(clock, court))
    == [:unsure, :unsure, :owned_it, :unsure, :saw_it, :owned_it, :unsure, :unsure]
}

test "a treasure that has changed hands only in public needs no tracing" {
  var game = scene([(jade_clock, :court(:dunmarrow), 50)])
  game.treasures.hand_over_in_public(jade_clock, :dunmarrow, :serenza, :kinsai, 9)
  game.treasures.hand_over(jade_clock, :court(:serenza), :you, 10)
  expect inquire(edit game, jade_clock) fails Refusal.already_done
  expect Court.all.filter(court => advice(game.treasure(jade_clock), court) != :safe)
    == [:dunmarrow, :kinsai, :serenza]
}
