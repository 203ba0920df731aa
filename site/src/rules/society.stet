// What the courts and the dealer do among themselves, which keeps the treasures moving.
import random { Rng }
import ./collection
import ./courts { Court, Holder }
import ./game { Game }
import ./news_proofs { all_is_told }
import ./treasure { Treasure, TreasureId, form_of, material_of }

const presents_a_month = 3
const dealer_stock = 5

// Nothing here is taken from you, or from a court that owes you an answer.
spec fn is_free_to_give(game: Game, holder: Holder) -> Bool {
  match holder {
    :you => false
    :dealer => true
    :court(court) => game.relation(court).exchange is not :they_owe(_)
  }
}

// Whether the others have kept to their own affairs, and taken, sent and revealed nothing of yours.
pub spec fn leaves_you_alone(earlier: Game, game: Game) -> Bool {
  game.relations == earlier.relations
    and game.purse == earlier.purse
    and game.offenses == earlier.offenses
    and every id: TreasureId {
      if is_free_to_give(earlier, earlier.treasure(id).holder()) {
        not game.is_yours(id) and game.treasure(id).traced == earlier.treasure(id).traced
      } else {
        game.treasure(id).history.stays.size == earlier.treasure(id).history.stays.size
          and game.treasure(id).holder() == earlier.treasure(id).holder()
          and game.treasure(id)
            == Treasure { ..earlier.treasure(id), history: game.treasure(id).history }
          and (not earlier.is_yours(id) or game.treasure(id) == earlier.treasure(id))
      }
    }
}

proof fn leaving_alone_adds_up(first: Game, second: Game, third: Game) {
  about leaves_you_alone(first, second), leaves_you_alone(second, third)
  claim if leaves_you_alone(first, second) and leaves_you_alone(second, third) {
    leaves_you_alone(first, third)
  }
}

// Whether the dealer has sold the dearest of her treasures that's new to some court, to such a
// court, and kept the rest as they were. She keeps them all only if every court knows them all.
pub spec fn dealer_has_traded(earlier: Game, game: Game) -> Bool {
  opaque
  if any id: TreasureId { has_a_buyer(earlier.treasure(id)) } {
    any id: TreasureId { is_the_one_sale(earlier, game, id) }
  } else {
    keeps_the_window(earlier, game)
  }
}

spec fn has_a_buyer(item: Treasure) -> Bool {
  item.holder() == :dealer and any court: Court { not item.history.is_remembered_by(court) }
}

spec fn is_the_one_sale(earlier: Game, game: Game, id: TreasureId) -> Bool {
  sold = earlier.treasure(id)
  next_stay = game.treasure(id).history.stays.get(sold.history.stays.size) else return false
  sold.holder() == :dealer
    and next_stay.holder is :court(buyer)
    and not sold.history.is_remembered_by(buyer)
    and every other: TreasureId {
      kept = earlier.treasure(other)
      if other != id and kept.holder() == :dealer {
        game.treasure(other) == kept and (kept.worth() <= sold.worth() or not has_a_buyer(kept))
      }
    }
}

spec fn keeps_the_window(earlier: Game, game: Game) -> Bool {
  every id: TreasureId {
    earlier.treasure(id).holder() != :dealer or game.treasure(id) == earlier.treasure(id)
  }
}

pub spec fn has_same_window(earlier: Game, game: Game) -> Bool {
  opaque
  keeps_the_window(earlier, game) and keeps_the_window(game, earlier)
}

// What others do before her sale or after it makes no difference, if it leaves her window alone.
pub proof fn trade_after_others(first: Game, second: Game, third: Game) {
  require has_same_window(first, second)
  require dealer_has_traded(second, third)
  claim dealer_has_traded(first, third)
}

proof fn trade_before_others(first: Game, second: Game, third: Game) {
  require dealer_has_traded(first, second)
  require keeps_the_window(second, third) and third.treasures.continues(second.treasures)
  claim dealer_has_traded(first, third)
}

// Whether the dealer has five treasures, or else each court owes you an answer or is down to four.
spec fn is_well_stocked(game: Game) -> Bool {
  game.treasures.held_by(:dealer).size >= 5 or every court: Court {
    not is_free_to_give(game, :court(court)) or game.treasures.held_by(:court(court)).size <= 4
  }
}

pub fn stir(edit game: Game, edit rng: Rng) {
  claim game.relations == old game.relations and game.purse == old game.purse
  claim all_is_told(old game, game) and leaves_you_alone(old game, game)
  claim dealer_has_traded(old game, game)
  claim is_well_stocked(game)

  for _ in 0..presents_a_month {
    invariant has_same_window(old game, game)

    pass_a_present(edit game, edit rng)
  }

  hold_a_dinner(edit game, edit rng)
  spec before_sale = game
  sell_from_the_window(edit game, edit rng)
  proof trade_after_others(old game, before_sale, game)
  spec after_sale = game
  restock_the_window(edit game, edit rng)
  proof trade_before_others(old game, after_sale, game)
}

// A court that owes you an answer parts with nothing until it has chosen one. None parts with its
// last few treasures.
fn spare_treasures(game: Game) -> List<Treasure> {
  claim every item in result {
    item == game.treasure(item.id) and is_free_to_give(game, item.holder())
  }

  claim every item in result { item.holder() != :dealer }

  Court.all.flat_map(court => {
    held = game.treasures.held_by(:court(court))
    if game.relation(court).exchange is :they_owe(_) or held.size <= 4 { [] } else { held }
  })
}

fn pass_a_present(edit game: Game, edit rng: Rng) {
  claim all_is_told(old game, game) and leaves_you_alone(old game, game)
  claim has_same_window(old game, game)

  spare = spare_treasures(game)

  // The courts are regifters too, and your presents tend to be the first to go.
  from_you = spare.filter(item => item.history.latest().giver == :you)
  choices = if not from_you.is_empty() and rng.chance(0.6) { from_you } else { spare }
  present = rng.choice(choices) else return
  send_to_a_stranger(edit game, present.id, present.holder(), edit rng)
}

fn hold_a_dinner(edit game: Game, edit rng: Rng) {
  claim all_is_told(old game, game) and leaves_you_alone(old game, game)
  claim has_same_window(old game, game)

  [host, first, second] = rng.sample(Court.all, 3) else return
  centerpiece = rng.choice(game.treasures.held_by(:court(host))) else return
  game.treasures.show(centerpiece.id, first)
  game.treasures.show(centerpiece.id, second)
  game.report(:dinner(host, [first, second], material_of(centerpiece.id)))
  proof news_proofs.dinner_is_told(old game, game, centerpiece.id, host, [first, second])
}

fn sell_from_the_window(edit game: Game, edit rng: Rng) {
  claim all_is_told(old game, game) and leaves_you_alone(old game, game)
  claim dealer_has_traded(old game, game)

  wanted = game.treasures.held_by(:dealer).filter(item => not strangers_to(item).is_empty())
  prove every id: TreasureId {
    if has_a_buyer(game.treasure(id)) { wanted.has(game.treasure(id)) }
  }

  dearest = wanted.max_by(item => item.worth()) else return
  send_to_a_stranger(edit game, dearest.id, :dealer, edit rng)
  prove is_the_one_sale(old game, game, dearest.id)
}

fn restock_the_window(edit game: Game, edit rng: Rng) {
  claim all_is_told(old game, game) and leaves_you_alone(old game, game)
  claim keeps_the_window(old game, game) and is_well_stocked(game)
  claim if (old game.treasures).held_by(:dealer).size >= 5 {
    identical(game, old game)
  } else {
    game.treasures.held_by(:dealer).size <= 5
  }

  while game.treasures.held_by(:dealer).size < dealer_stock {
    invariant all_is_told(old game, game) and leaves_you_alone(old game, game)
    invariant keeps_the_window(old game, game)
    invariant identical(game, old game)
      or ((old game.treasures).held_by(:dealer).size < 5
        and game.treasures.held_by(:dealer).size <= 5)

    spec before = game.treasures
    castoff = rng.sample(spare_treasures(game), 3).min_by(item => item.worth()) else return
    send(edit game, castoff.id, castoff.holder(), :dealer)
    game.treasures.set_condition(castoff.id, :cracked)
    proof collection.gains_at_most_one(before, game.treasures, castoff.id, :dealer)
  }
}

fn strangers_to(item: Treasure) -> List<Court> {
  claim every court in result { not item.history.is_remembered_by(court) }
  claim result.is_empty() == every court: Court { item.history.is_remembered_by(court) }

  Court.all.filter(court => not item.history.is_remembered_by(court))
}

// The courts know their own business, and never make the mistake that you might.
fn send_to_a_stranger(edit game: Game, id: TreasureId, from: Holder, edit rng: Rng) {
  proved require game.treasure(id).holder() == from and is_free_to_give(game, from)
  claim all_is_told(old game, game) and leaves_you_alone(old game, game)
  claim game.treasures.differs_only_in(old game.treasures, id)

  spec past = (old game).treasure(id).history
  claim if any court: Court { not past.is_remembered_by(court) } {
    game.treasure(id).holder() is :court(stranger)
      and not past.is_remembered_by(stranger)
      and game.treasure(id).history.adds_stay(past, :court(stranger), game.month)
  }

  receiver = rng.choice(strangers_to(game.treasure(id))) else return
  send(edit game, id, from, :court(receiver))
  if game.treasure(id).condition == :perfect and rng.chance(0.3) {
    game.treasures.set_condition(id, :chipped)
  }
}

fn send(edit game: Game, id: TreasureId, from: Holder, to: Holder) {
  proved require game.treasure(id).holder() == from and is_free_to_give(game, from)
  proved require to != :you
  claim all_is_told(old game, game) and leaves_you_alone(old game, game)

  game.treasures.hand_over(id, from, to, game.month)
  game.report(:parcel(from, to, form_of(id)))
}
