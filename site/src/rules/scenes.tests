// Small games for tests, in which only the treasures that are named matter.
import ./collection { Collection }
import ./courts { Holder }
import ./game { Game }
import ./treasure { TreasureId, id_of }

// Kinsai loves jade and clocks, and has no opinion of the other three.
pub const jade_clock = id_of(:jade, :clock)
pub const gold_saber = id_of(:gold, :saber)
pub const gold_goblet = id_of(:gold, :goblet)
pub const gold_teapot = id_of(:gold, :teapot)

// The dealer has every treasure that isn't placed.
pub fn scene(placed: [(TreasureId, Holder, Size)]) -> Game {
  treasures = Collection(id => {
    (_, holder, worth) = placed.first_where(entry => entry.0 == id) else return (Holder.dealer, 10)
    (holder, worth)
  })

  Game { seed: 1, treasures }
}
