// Mrs. Magpie's own trade with the courts, as each month begins. Yours with her is in shop.stet.
import random { Rng }
import ./collection
import ./courts { Court }
import ./game { Game }
import ./news_proofs { all_is_told }
import ./society { is_free_to_give, leaves_you_alone }
import ./treasure { Treasure, TreasureId }

const dealer_stock = 5

pub fn trade(edit game: Game, edit rng: Rng) {
  claim all_is_told(old game, game) and leaves_you_alone(old game, game)
  claim has_traded(old game, game)
  claim is_well_stocked(game)

  sell_from_the_window(edit game, edit rng)
  spec after_sale = game
  restock_the_window(edit game, edit rng)
  proof trade_before_others(old game, after_sale, game)
}

fn sell_from_the_window(edit game: Game, edit rng: Rng) {
  claim all_is_told(old game, game) and leaves_you_alone(old game, game)
  claim has_traded(old game, game)

  wanted = game.treasures.held_by(:dealer).filter(item => not society.strangers_to(item).is_empty())
  prove every id: TreasureId {
    if has_a_buyer(game.treasure(id)) { wanted.has(game.treasure(id)) }
  }

  dearest = wanted.max_by(item => item.worth()) else return
  society.send_to_a_stranger(edit game, dearest.id, :dealer, edit rng)
  prove is_the_one_sale(old game, game, dearest.id)
}

fn restock_the_window(edit game: Game, edit rng: Rng) {
  claim all_is_told(old game, game) and leaves_you_alone(old game, game)
  claim keeps_the_window(old game, game) and is_well_stocked(game)
  claim if (old game.treasures).held_by(:dealer).size >= 5 {
    identical(game, old game)
  } else {
    game.treasures.held_by(:dealer).size <= 5
  }

  while game.treasures.held_by(:dealer).size < dealer_stock {
    invariant all_is_told(old game, game) and leaves_you_alone(old game, game)
    invariant keeps_the_window(old game, game)
    invariant identical(game, old game)
      or ((old game.treasures).held_by(:dealer).size < 5
        and game.treasures.held_by(:dealer).size <= 5)

    spec before = game.treasures
    castoff = rng.sample(society.spare_treasures(game), 3).min_by(item => item.worth()) else return
    society.send(edit game, castoff.id, castoff.holder(), :dealer)
    game.treasures.set_condition(castoff.id, :cracked)
    proof collection.gains_at_most_one(before, game.treasures, castoff.id, :dealer)
  }
}

// Whether the dealer has sold the dearest of her treasures that's new to some court, to such a
// court, and kept the rest as they were. She keeps them all only if every court knows them all.
pub spec fn has_traded(earlier: Game, game: Game) -> Bool {
  opaque
  if any id: TreasureId { has_a_buyer(earlier.treasure(id)) } {
    any id: TreasureId { is_the_one_sale(earlier, game, id) }
  } else {
    keeps_the_window(earlier, game)
  }
}

spec fn has_a_buyer(item: Treasure) -> Bool {
  item.holder() == :dealer and any court: Court { not item.history.is_remembered_by(court) }
}

spec fn is_the_one_sale(earlier: Game, game: Game, id: TreasureId) -> Bool {
  sold = earlier.treasure(id)
  next_stay = game.treasure(id).history.stays.get(sold.history.stays.size) else return false
  sold.holder() == :dealer
    and next_stay.holder is :court(buyer)
    and not sold.history.is_remembered_by(buyer)
    and every other: TreasureId {
      kept = earlier.treasure(other)
      if other != id and kept.holder() == :dealer {
        game.treasure(other) == kept and (kept.worth() <= sold.worth() or not has_a_buyer(kept))
      }
    }
}

spec fn keeps_the_window(earlier: Game, game: Game) -> Bool {
  every id: TreasureId {
    earlier.treasure(id).holder() != :dealer or game.treasure(id) == earlier.treasure(id)
  }
}

pub spec fn has_same_window(earlier: Game, game: Game) -> Bool {
  opaque
  keeps_the_window(earlier, game) and keeps_the_window(game, earlier)
}

// What others do before her sale or after it makes no difference, if it leaves her window alone.
pub proof fn trade_after_others(first: Game, second: Game, third: Game) {
  require has_same_window(first, second)
  require has_traded(second, third)
  claim has_traded(first, third)
}

pub proof fn trade_before_others(first: Game, second: Game, third: Game) {
  require has_traded(first, second)
  require keeps_the_window(second, third) and third.treasures.continues(second.treasures)
  claim has_traded(first, third)
}

// Whether the dealer has five treasures, or else each court owes you an answer or is down to four.
spec fn is_well_stocked(game: Game) -> Bool {
  game.treasures.held_by(:dealer).size >= 5 or every court: Court {
    not is_free_to_give(game, :court(court)) or game.treasures.held_by(:court(court)).size <= 4
  }
}
