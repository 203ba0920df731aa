// Shares out the treasures before you arrive, and gives them a past.
import random { Rng }
import ./collection { Collection }
import ./courts { Court, Holder }
import ./treasure { TreasureId, id_of, treasure_count }

pub const porcelain_vase = id_of(:porcelain, :vase)
pub const copper_vase = id_of(:copper, :vase)
pub const lacquer_vase = id_of(:lacquer, :vase)
pub const your_vases: List<TreasureId> = [porcelain_vase, copper_vase, lacquer_vase]

// Each court gets one treasure near each of these worths, so at first it can outdo any present.
const court_rungs = [30, 50, 80, 125, 190, 290, 440]
const dealer_rungs = [24, 32, 44, 60, 100]
const vase_worths = [24, 20, 40]

pub fn deal(edit rng: Rng) -> Collection {
  claim result.is_dated_up_to(0)

  var lots = List<(Holder, Size)>()
  for court in Court.all {
    for rung in court_rungs {
      lots.push((:court(court), rung * rng.between(85, 125) / 100))
    }
  }

  for rung in dealer_rungs { lots.push((:dealer, rung)) }
  rng.shuffle(edit lots)
  for i, id in your_vases { lots.insert(id, (:you, vase_worths[i])) }

  var routes = List<List<Holder>>()
  for (holder, _) in lots { routes.push(route_to(holder, edit rng)) }

  var treasures = Collection(id => (routes[id][0], lots[id].1))
  for id in 0..treasure_count { follow(edit treasures, id, routes[id], edit rng) }

  treasures.set_condition(lacquer_vase, :cracked)
  treasures
}

// The hands that a treasure has been through, ending with its present holder's.
fn route_to(holder: Holder, edit rng: Rng) -> List<Holder> {
  if holder == :you { return [holder] }
  others = Court.all.map(court => Holder.court(court)).filter(other => other != holder)
  earlier_count = if holder == :dealer { rng.between(1, 2) } else { rng.between(0, 2) }
  rng.sample(others, earlier_count) + [holder]
}

fn follow(edit treasures: Collection, id: TreasureId, route: [Holder], edit rng: Rng) {
  claim if (old treasures).is_dated_up_to(0) { treasures.is_dated_up_to(0) }

  for step, holder in route {
    if step > 0 {
      treasures.hand_over(id, treasures.get(id).holder(), holder, 0)
    }

    match holder {
      :you => {}
      :dealer => treasures.set_condition(id, if rng.chance(0.5) { :cracked } else { :chipped })
      :court(host) => {
        guest = Court.all[rng.below(Court.all.size)]
        if guest != host and rng.chance(0.4) { treasures.show(id, guest) }
        if rng.chance(0.15) { treasures.set_condition(id, :chipped) }
      }
    }
  }
}
