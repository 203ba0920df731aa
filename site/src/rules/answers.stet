// How a court answers your present.
import ./courts { Court }
import ./game { Debt, Game }
import ./gifts
import ./news { Report }
import ./treasure { Treasure, TreasureId }

// The court has the treasure, and didn't have it straight from you.
pub spec fn may_send_you(court: Court, item: Treasure) -> Bool {
  item.holder() == :court(court) and item.history.latest().giver != :you
}

// A court would never hand you back your own present.
pub fn presents_for_you(game: Game, court: Court) -> List<Treasure> {
  claim every item in result { item == game.treasure(item.id) }
  claim every item in result { may_send_you(court, item) }

  game.treasures.held_by(:court(court)).filter(item => item.history.latest().giver != :you)
}

// What a court's pride tells it to spend, to outdo a present.
pub fn aim(court: Court, esteem: Int) -> Int { esteem * court.pride.outdo_percent / 100 }

// Of its treasures that are finer than your present, the court sends the one nearest to its aim.
fn choose(game: Game, court: Court, debt: Debt) -> TreasureId? {
  claim if result is some(id) { may_send_you(court, game.treasure(id)) }
  claim if result is some(id) { game.treasure(id).worth() > debt.worth }

  finer = presents_for_you(game, court).filter(item => item.worth() > debt.worth)
  finer.min_by(item => (item.worth() - aim(court, debt.esteem)).abs())?.id
}

// Whether the court has sent you something finer from what it had, and written to say so, or else
// had nothing finer to send.
pub spec fn has_answered(earlier: Game, game: Game, court: Court, debt: Debt) -> Bool {
  has_sent = any id: TreasureId {
    is_fit_answer(earlier, court, debt, id)
      and game.is_yours(id)
      and game.reports.has(Report { month: game.month, news: :answered(court, debt.treasure, id) })
  }

  has_sent or every id: TreasureId { not is_fit_answer(earlier, court, debt, id) }
}

pub spec fn is_fit_answer(game: Game, court: Court, debt: Debt, id: TreasureId) -> Bool {
  may_send_you(court, game.treasure(id)) and game.treasure(id).worth() > debt.worth
}

// Returns the return gift. A court that has nothing finer admits that it's outdone, and pays the
// present's credit a second time.
pub fn answer(edit game: Game, court: Court, debt: Debt) -> TreasureId? {
  claim if result is some(id) {
    may_send_you(court, (old game).treasure(id))
      and game.treasures.records_handover(old game.treasures, id, :court(court), :you, game.month)
      and game.treasure(id).worth() > debt.worth
  }

  // A court never pleads that it's outdone while it has something finer to send.
  claim if result is none {
    game.treasures == old game.treasures and every item in game.treasures.items {
      item.holder() != :court(court)
        or item.history.latest().giver == :you
        or item.worth() <= debt.worth
    }
  }

  chosen = choose(game, court, debt)
  if chosen is some(id) {
    game.treasures.hand_over(id, :court(court), :you, game.month)
  } else {
    game.relation(court).credit += gifts.credit_for(debt.esteem)
  }

  game.relation(court).exchange = :settled
  chosen
}
