// What you can do in Mrs. Magpie's shop: sell, buy, and have a treasure repaired or engraved.
import ./courts { Court }
import ./game { Game, Refusal }
import ./treasure { Treasure, TreasureId }

pub fn sale_price(item: Treasure) -> Int { item.worth() * 60 / 100 }

pub fn purchase_price(item: Treasure) -> Int { item.worth() }

pub fn repair_price(item: Treasure) -> Int { (item.full_worth - item.worth()).ceil_div(3) }

pub fn engraving_price(item: Treasure) -> Int { 3 + item.full_worth / 8 }

// A fortune has to come from presents, and not from going in and out of the shop.
// `moves.selling_back_never_pays` is about one run of moves, and says nothing if any is refused.
// This is about the prices themselves, for every treasure and whenever it's sold back.
pub proof fn trade_never_pays(item: Treasure) {
  claim sale_price(item) <= purchase_price(item)
  claim sale_price(Treasure { ..item, condition: :perfect })
    <= purchase_price(item) + repair_price(item)
}

pub fn sell(edit game: Game, id: TreasureId) {
  claim succeeds == (old game).is_yours(id)
  claim if succeeds {
    game.purse == old game.purse + sale_price((old game).treasure(id))
      and game.treasures.records_handover(old game.treasures, id, :you, :dealer, old game.month)
  }

  if not game.is_yours(id) { fail Refusal.not_yours }
  game.purse += sale_price(game.treasure(id))
  game.treasures.hand_over(id, :you, :dealer, game.month)
}

pub fn buy(edit game: Game, id: TreasureId) {
  spec item = (old game).treasure(id)
  claim succeeds == (item.holder() == :dealer and purchase_price(item) <= old game.purse)
  claim if succeeds {
    game.purse == old game.purse - purchase_price(item)
      and game.treasures.records_handover(old game.treasures, id, :dealer, :you, old game.month)
  }

  if game.treasure(id).holder() != :dealer { fail Refusal.not_for_sale }
  game.pay(purchase_price(game.treasure(id)))
  game.treasures.hand_over(id, :dealer, :you, game.month)
}

pub fn repair(edit game: Game, id: TreasureId) {
  spec item = (old game).treasure(id)
  claim if succeeds {
    game.purse == old game.purse - repair_price(item)
      and game.treasure(id) == Treasure { ..item, condition: :perfect }
  }

  if not game.is_yours(id) { fail Refusal.not_yours }
  if game.treasure(id).condition == :perfect { fail Refusal.already_done }
  game.pay(repair_price(game.treasure(id)))
  game.treasures.set_condition(id, :perfect)
}

// New arms replace any that were there.
pub fn engrave(edit game: Game, id: TreasureId, court: Court) {
  spec item = (old game).treasure(id)
  claim if succeeds {
    game.purse == old game.purse - engraving_price(item)
      and game.treasure(id) == Treasure { ..item, engraved_for: court }
  }

  if not game.is_yours(id) { fail Refusal.not_yours }
  if game.treasure(id).engraved_for == court { fail Refusal.already_done }
  game.pay(engraving_price(game.treasure(id)))
  game.treasures.engrave(id, court)
}
