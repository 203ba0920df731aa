// Small games for tests, in which only the treasures that are named matter.
import ./calendar { Celebration }
import ./collection { Collection }
import ./courts { Court, Holder }
import ./game { Debt, Game }
import ./guests
import ./treasure { TreasureId, id_of }

// Kinsai loves jade and clocks, and has no opinion of the other three.
pub const jade_clock = id_of(:jade, :clock)
pub const gold_saber = id_of(:gold, :saber)
pub const gold_goblet = id_of(:gold, :goblet)
pub const gold_teapot = id_of(:gold, :teapot)

// The dealer has every treasure that isn't placed.
pub fn scene(placed: [(TreasureId, Holder, Size)]) -> Game {
  treasures = Collection(id => {
    (_, holder, worth) = placed.first_where(entry => entry.0 == id) else return (Holder.dealer, 10)
    (holder, worth)
  })

  Game { seed: 1, treasures }
}

pub const silver_fan = id_of(:silver, :fan)
pub const lacquer_clock = id_of(:lacquer, :clock)

// November 1784, just before Dunmarrow and Kinsai arrive at Serenza's wedding. Kinsai owes you an
// answer, and has seen Dunmarrow's fan. You have 20 credit with each of the three.
pub fn wedding_scene(placed: List<(TreasureId, Holder, Size)>) -> Game {
  dunmarrows: List<(TreasureId, Holder, Size)> = [
    (silver_fan, :court(:dunmarrow), 80),
    (gold_saber, :court(:dunmarrow), 76),
    (lacquer_clock, :court(:dunmarrow), 56),
  ]
  wedding = Celebration {
    month: 9,
    occasion: :wedding,
    standard: 80,
    host: :serenza,
    guests: [:dunmarrow, :kinsai],
  }

  var game = Game { ..scene(placed + dunmarrows), month: 9, calendar: [wedding] }
  game.treasures.show(silver_fan, :kinsai)
  game.relation(:kinsai).exchange = :they_owe(Debt { treasure: 0, worth: 30, esteem: 30, due: 12 })
  for court in [Court.serenza, :dunmarrow, :kinsai] { game.relation(court).credit = 20 }
  game
}

pub const copper_elephant = id_of(:copper, :elephant)

// The guests have come to the wedding. You have a goblet worth 200, and an elephant from the dealer
// whose history has one unknown court and one unknown guest.
pub fn with_elephant(worth: Size, seen_by: Court = :aurelle, owned_by: Court = :tulpen) -> Game {
  var game = wedding_scene([(copper_elephant, :court(owned_by), worth), (gold_goblet, :you, 200)])
  game.treasures.show(copper_elephant, seen_by)
  game.treasures.hand_over(copper_elephant, game.treasure(copper_elephant).holder(), :dealer, 7)
  game.treasures.hand_over(copper_elephant, :dealer, :you, 8)
  guests.arrive(edit game)
  game
}
