// What the courts and the dealer do among themselves, which keeps the treasures moving.
import random { Rng }
import ./courts { Court, Holder }
import ./game { Game }
import ./treasure { Treasure, TreasureId, form_of, material_of }

const presents_a_month = 3
const dealer_stock = 5

pub fn stir(edit game: Game, edit rng: Rng) {
  claim game.relations == old game.relations and game.purse == old game.purse

  for _ in 0..presents_a_month { pass_a_present(edit game, edit rng) }
  hold_a_dinner(edit game, edit rng)
  sell_from_the_window(edit game, edit rng)
  restock_the_window(edit game, edit rng)
}

// A court that owes you an answer parts with nothing until it has chosen one. None parts with its
// last few treasures.
fn spare_treasures(game: Game) -> List<Treasure> {
  Court.all.flat_map(court => {
    held = game.treasures.held_by(:court(court))
    if game.relation(court).exchange is :they_owe(_) or held.size <= 4 { [] } else { held }
  })
}

fn pass_a_present(edit game: Game, edit rng: Rng) {
  spare = spare_treasures(game)

  // The courts are regifters too, and your presents tend to be the first to go.
  from_you = spare.filter(item => item.history.latest().giver == :you)
  choices = if not from_you.is_empty() and rng.chance(0.6) { from_you } else { spare }
  present = rng.choice(choices) else return
  send_to_a_stranger(edit game, present.id, edit rng)
}

fn hold_a_dinner(edit game: Game, edit rng: Rng) {
  [host, first, second] = rng.sample(Court.all, 3) else return
  centerpiece = rng.choice(game.treasures.held_by(:court(host))) else return
  game.treasures.show(centerpiece.id, first)
  game.treasures.show(centerpiece.id, second)
  game.report(:dinner(host, [first, second], material_of(centerpiece.id)))
}

fn sell_from_the_window(edit game: Game, edit rng: Rng) {
  dearest = game.treasures.held_by(:dealer).max_by(item => item.worth()) else return
  send_to_a_stranger(edit game, dearest.id, edit rng)
}

fn restock_the_window(edit game: Game, edit rng: Rng) {
  if game.treasures.held_by(:dealer).size >= dealer_stock { return }
  castoff = rng.sample(spare_treasures(game), 3).min_by(item => item.worth()) else return
  send(edit game, castoff.id, :dealer)
  game.treasures.set_condition(castoff.id, :cracked)
}

// The courts know their own business, and never make the mistake that you might.
fn send_to_a_stranger(edit game: Game, id: TreasureId, edit rng: Rng) {
  strangers = Court.all.filter(court => not game.treasure(id).history.is_remembered_by(court))
  receiver = rng.choice(strangers) else return
  send(edit game, id, :court(receiver))
  if game.treasure(id).condition == :perfect and rng.chance(0.3) {
    game.treasures.set_condition(id, :chipped)
  }
}

fn send(edit game: Game, id: TreasureId, to: Holder) {
  from = game.treasure(id).holder()
  game.treasures.hand_over(id, from, to, game.month)
  game.report(:parcel(from, to, form_of(id)))
}
