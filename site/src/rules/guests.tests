import ./kinds { Condition }
import ./months
import ./moves
import ./news { News }
import ./players
import ./scenes { gold_goblet, gold_saber, lacquer_clock, silver_fan, wedding_scene }
import ./secretary { KnownStay }

test "a guest brings what's new to both courts and nearest the standard, and the higher on a tie" {
  var game = wedding_scene([])
  arrive(edit game)
  expect game.latest_news() == [
    :brought(:dunmarrow, :serenza, :kinsai, lacquer_clock, 84),
    :empty_handed(:kinsai, :serenza),
  ]

  clock = game.treasure(lacquer_clock)
  expect clock.holder() == :court(:serenza) and clock.history.is_remembered_by(:kinsai)
  expect [silver_fan, gold_saber].all(id => game.treasure(id).holder() == :court(:dunmarrow))
}

test "a nearer present beats a higher one" {
  var game = wedding_scene([(gold_goblet, :court(:dunmarrow), 77)])
  arrive(edit game)
  expect game.latest_news()[0] == :brought(:dunmarrow, :serenza, :kinsai, gold_goblet, 77)
}

test "a guest comes empty-handed if it owes you an answer, or if all that it has is known" {
  var game = wedding_scene([(gold_goblet, :court(:kinsai), 80)])
  witness = each(Court.serenza, Court.kinsai)
  for id in [lacquer_clock, gold_saber] { game.treasures.show(id, witness) }
  before = copy game.treasures
  arrive(edit game)
  expect game.latest_news()
    == [:empty_handed(:dunmarrow, :serenza), :empty_handed(:kinsai, :serenza)]
  expect game.treasures == before
}

test "a guest gives even its last treasure, in the condition that it's in" {
  var game = wedding_scene([(gold_goblet, :court(:kinsai), 80)])
  game.relation(:kinsai).exchange = :settled
  condition = each(Condition.all)
  game.treasures.set_condition(gold_goblet, condition)
  arrive(edit game)
  expect game.latest_news()[1]
    == :brought(:kinsai, :serenza, :dunmarrow, gold_goblet, 80 * condition.percent / 100)
  expect game.treasure(gold_goblet).condition == condition
}

test "a guest's present that comes to you later names the celebration's courts, and no others" {
  var game = wedding_scene([(lacquer_clock, :court(:tulpen), 56)])
  game.treasures.hand_over(
    lacquer_clock,
    game.treasure(lacquer_clock).holder(),
    :court(:dunmarrow),
    3,
  )
  arrive(edit game)
  for guest in [Court.aurelle, :zaffara] { game.treasures.show(lacquer_clock, guest) }
  game.treasures.hand_over(lacquer_clock, game.treasure(lacquer_clock).holder(), :you, 11)

  clock = game.treasure(lacquer_clock)
  expect secretary.known_stays(clock) == [
    KnownStay { holder: none, since: 0, guests: [] },
    KnownStay { holder: :court(:dunmarrow), since: 3, guests: [:kinsai] },
    KnownStay { holder: :court(:serenza), since: 9, guests: [none, none] },
    KnownStay { holder: :you, since: 11, guests: [] },
  ]
  expect Court.all.map(court => secretary.advice(clock, court))
    == [:unsure, :unsure, :owned_it, :unsure, :saw_it, :owned_it, :unsure, :unsure]
}

// The month is turned once with the calendar and once without. Then `plainly` says what each guest
// should have brought, from what it had when all other business was done.
test "the guests come last, and bring what a plain reading of the rule says" (seed: u32) {
  set_time_limit(120s)
  var game = Game(seed)
  for move in players.erratic_game(seed).moves {
    var without = Game { ..game, calendar: [] }
    moves.play(edit game, move)
    if move != :end_month { continue }

    months.advance(edit without)
    var expected = List<News>()
    if game.calendar.first_where(it => it.month == game.month) is some(celebration) {
      for seat, guest in celebration.guests {
        expected.push(plainly(without, celebration, guest, celebration.guests[1 - seat]))
      }
    }

    expect game.latest_news().filter(it => it is not :invited(_))
      == without.latest_news() + expected
    for item in without.treasures.items {
      is_brought = expected.any(it => it is :brought(_, _, _, id, _) and id == item.id)
      now = game.treasure(item.id)
      expect now == if is_brought { Treasure { ..item, history: now.history } } else { item }
    }
  }
}

fn plainly(game: Game, celebration: Celebration, guest: Court, other: Court) -> News {
  host = celebration.host
  if game.relation(guest).exchange is :they_owe(_) { return :empty_handed(guest, host) }
  new = game.treasures.held_by(:court(guest))
    .filter(item => [host, other].all(court => not item.history.is_remembered_by(court)))
  for distance in 0..2000 {
    for esteem in [celebration.standard + distance, celebration.standard - distance] {
      if new.first_where(item => item.esteem(host) == esteem) is some(item) {
        return :brought(guest, host, other, item.id, esteem)
      }
    }
  }

  :empty_handed(guest, host)
}
