import ./deal
import ./game { Debt, Overture }
import ./guests
import ./months
import ./moves { play }
import ./players
import ./scenes { copper_elephant, gold_goblet, wedding_scene, with_elephant }
import ./secretary { KnownStay }
import ./treasure { id_of }

fn credits(game: Game) -> List<Int> {
  [Court.serenza, :dunmarrow, :kinsai].map(court => game.relation(court).credit)
}

fn owing(take game: Game, worth: Size) -> Game {
  game.relation(:serenza).exchange = :you_owe(Overture { treasure: 0, worth, due: 10 })
  game
}

test "a present that's new to all three and the finest there makes you the toast" {
  var game = with_elephant(60)
  before = copy game
  attend(edit game, copper_elephant)

  expect credits(game) == [63, 33, 30] and game.purse == 40 and game.offenses == 0
  expect game.relation(:serenza).exchange
    == :they_owe(Debt { treasure: copper_elephant, worth: 60, esteem: 90, due: 11 })
  expect game.relation(:kinsai).exchange == before.relation(:kinsai).exchange
  expect game.relation(:dunmarrow).exchange == :settled
  expect secretary.known_stays(game.treasure(copper_elephant)) == [
    KnownStay { holder: none, since: 0, guests: [none] },
    KnownStay { holder: :dealer, since: 7, guests: [] },
    KnownStay { holder: :you, since: 8, guests: [:dunmarrow, :kinsai] },
    KnownStay { holder: :court(:serenza), since: 9, guests: [] },
  ]
}

test "a tie with a guest's present isn't the toast" {
  var game = with_elephant(56)
  attend(edit game, copper_elephant)
  expect credits(game) == [32, 32, 29] and game.purse == 0
}

test "if both guests came empty-handed, the standard is just enough" {
  goblet = id_of(:silver, :goblet)
  (worth, credit, crowns) = each((80, [62, 32, 28], 40), (79, [31, 31, 28], 0))
  var game = wedding_scene([(goblet, :you, worth)])
  game.relation(:dunmarrow).exchange = game.relation(:kinsai).exchange
  guests.arrive(edit game)
  attend(edit game, goblet)
  expect credits(game) == credit and game.purse == crowns
}

test "a guest who has seen it takes offense, and the host still owes its answer" {
  var game = with_elephant(60, seen_by: :kinsai)
  attend(edit game, copper_elephant)
  expect credits(game) == [33, 33, -20] and game.purse == 0 and game.offenses == 1
  expect game.relation(:serenza).exchange is :they_owe(_)
  expect secretary.known_stays(game.treasure(copper_elephant)).map(stay => stay.guests)
    == [[:kinsai], [], [:dunmarrow, :kinsai], []]

  // Tracing it tells you nothing of what the host does with it afterward.
  game.treasures.show(copper_elephant, :borovia)
  expect secretary.advice(game.treasure(copper_elephant), :borovia) == :unsure
}

test "two offenses are one time caught, and there's no second try" {
  var game = with_elephant(60, seen_by: :kinsai, owned_by: :serenza)
  attend(edit game, copper_elephant)
  expect credits(game) == [-10, 33, -20] and game.purse == 0 and game.offenses == 1
  expect game.treasure(copper_elephant).holder() == :court(:serenza)
  expect game.relation(:serenza).exchange == :settled

  before = copy game
  expect attend(edit game, gold_goblet) fails Refusal.once_a_month
  expect game == before
  play(edit game, :give(gold_goblet, :serenza))  // A private present is still possible.
}

test "a present that's too poor an answer is refused unseen, and you may bring another" {
  var game = owing(with_elephant(60), 90)
  before = copy game
  expect attend(edit game, copper_elephant) fails Refusal.not_finer
  expect game == before
  attend(edit game, gold_goblet)
}

test "a public present can answer the host's own, and be the toast too" {
  var game = owing(with_elephant(60), 89)
  attend(edit game, copper_elephant)
  expect credits(game) == [76, 33, 30] and game.purse == 40
  expect game.relation(:serenza).exchange == :settled
}

test "a host that has signed still adds its credit, and a guest that you owe is still owed" {
  var game = with_elephant(60)
  game.relation(:serenza).has_treaty = true
  debt = Overture { treasure: 0, worth: 10, due: 10 }
  game.relation(:dunmarrow).exchange = :you_owe(debt)
  attend(edit game, copper_elephant)
  expect credits(game) == [63, 33, 30] and game.relation(:dunmarrow).exchange == :you_owe(debt)
}

test "a guest who saw it at your own dinner takes offense" {
  var game = Game { ..with_elephant(60), purse: 10 }
  play(edit game, :dine(copper_elephant, [:dunmarrow]))
  attend(edit game, copper_elephant)
  expect credits(game) == [33, 24 - 22, 30] and game.purse == 0
}

test "nobody can attend in the month before or after, or with another's treasure" {
  var game = with_elephant(60)
  expect attend(edit game, scenes.silver_fan) fails Refusal.not_yours
  game.month = each(8, 10)
  expect attend(edit game, copper_elephant) fails Refusal.no_celebration
}

test "you can attend after a present to the host in September, but not after one in October" {
  var game = Game { ..with_elephant(60), month: each(7, 8) }
  is_in_time = game.month == 7
  play(edit game, :give(gold_goblet, :serenza))
  while game.month < 9 { months.advance(edit game) }
  if is_in_time {
    attend(edit game, copper_elephant)
  } else {
    expect attend(edit game, copper_elephant) fails Refusal.still_answering
  }
}

test "staying away costs nothing" {
  var game = with_elephant(60)
  months.advance(edit game)
  expect credits(game) == [20, 20, 20] and game.offenses == 0
}

// Each present is really given, and the months turned, to see whether it shuts the door.
test "a celebration is said to be at stake just when a present would keep you from it" {
  set_time_limit(120s)
  var game = Game(each(0..8))
  while not game.is_over() {
    for court in Court.all {
      var trial = copy game
      trial.relation(court).exchange = :settled
      play(edit trial, :give(deal.copper_vase, court))
      invitation = game.invitation() else {
        expect at_stake(game, court) is none
        continue
      }

      while trial.month < invitation.month { play(edit trial, :end_month) }
      is_shut = trial.relation(invitation.host).exchange is :they_owe(_)
      expect at_stake(game, court) == if is_shut { some(invitation) } else { none }
    }

    play(edit game, :end_month)
  }
}

test "nothing is at stake once you've attended" {
  var game = owing(with_elephant(60), 89)
  expect at_stake(game, :serenza) is not none
  attend(edit game, copper_elephant)
  expect at_stake(game, :serenza) is none
}

fn gamble(court: Court, credit: Int, cost: Int) -> Prospect {
  Prospect { court, advice: :unsure, hoped: Reception { court, mood: :pleased, credit }, cost }
}

test "the forecast is the same whoever is in the gaps" {
  game = with_elephant(
    60,
    seen_by: each(Court.aurelle, Court.kinsai),
    owned_by: each(Court.tulpen, Court.serenza),
  )
  expect forecast(game, game.calendar[0], copper_elephant) == Forecast {
    host: gamble(:serenza, 13, 30),
    guests: [gamble(:dunmarrow, 13, 20), gamble(:kinsai, 10, 40)],
    is_fine_enough: true,
  }
}

test "a public present turns out as forecast, unless a court remembers it" (seed: u32) {
  set_time_limit(120s)
  var game = Game(seed)
  for move in players.whole_game(seed, :festive).moves {
    play(edit game, move)
    celebration = game.celebration() else continue
    if move != :end_month { continue }

    for item in game.cupboard() {
      foretold = forecast(game, celebration, item.id)
      var later = copy game
      attend(edit later, item.id) catch _ {
        expect foretold.host.hoped is none and later == game
        continue
      }

      offended = celebration.courts().filter(court => item.history.is_remembered_by(court))
      is_toast = foretold.is_fine_enough and offended.is_empty()
      expect later.purse - game.purse == if is_toast { celebration.standard / 2 } else { 0 }
      for Prospect { court, hoped, cost, .. } in foretold.everyone() {
        prize = if is_toast and court == celebration.host {
          court.pride.treaty_price / 3
        } else {
          0
        }

        gain = later.relation(court).credit - game.relation(court).credit - prize
        expect if offended.has(court) { gain == -cost } else { hoped?.credit == gain }
      }
    }
  }
}
