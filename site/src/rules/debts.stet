// Debts falling due as a month begins, both a court's and your own.
import ./answers { has_answered, may_send_you }
import ./courts { Court }
import ./game { Game, Overture, last_month }
import ./gifts
import ./news { News }
import ./news_proofs { all_is_told }
import ./treasure { Treasure, TreasureId }

pub fn neglect_cost(court: Court, owed: Overture) -> Int { court.pride.slight + owed.worth / 8 }

pub fn settle_all(edit game: Game) {
  claim all_is_told(old game, game) and only_brings_presents(old game, game)
  claim every court: Court { keeps_its_word(old game, game, court) }
  claim every court: Court { keeps_its_regard(old game, game, court) }
  claim every court: Court { waits_until_due(old game, game, court) }

  for at, court in Court.all {
    invariant every other: Court { keeps_its_regard(old game, game, other) }
    invariant all_is_told(old game, game) and only_brings_presents(old game, game)
    invariant every other: Court {
      if Int(other) < at {
        keeps_its_word(old game, game, other) and waits_until_due(old game, game, other)
      } else {
        is_untouched(old game, game, other)
      }
    }

    settle(edit game, court)
  }
}

// A court's answer comes at the start of the month that it's due, and yours may take all of it.
fn settle(edit game: Game, court: Court) {
  spec before = (old game).relation(court)
  claim if before.exchange is :you_owe(debt) and game.month <= debt.due {
    identical(game, old game)
  }

  claim if before.exchange is :they_owe(debt) {
    (game.relation(court).exchange == :settled) == (game.month >= debt.due)
  }

  claim all_is_told(old game, game) and only_brings_presents(old game, game)
  claim keeps_its_word(old game, game, court) and keeps_its_regard(old game, game, court)
  claim waits_until_due(old game, game, court)
  claim every other: Court { other == court or is_untouched(old game, game, other) }

  match game.relation(court).exchange {
    :they_owe(debt) if game.month >= debt.due => {
      news = match answers.answer(edit game, court, debt) {
        some(id) => News.answered(court, debt.treasure, id)
        none => News.outdone(court, debt.treasure, gifts.credit_for(debt.esteem))
      }

      game.report(news)
    }
    :you_owe(debt) if game.month > debt.due => {
      game.relation(court).credit -= neglect_cost(court, debt)
      game.relation(court).exchange = :settled
      game.report(:neglected(court, debt.treasure, neglect_cost(court, debt)))
    }
    else => {}
  }
}

// Whether a court that owed you an answer still owes the same, or has answered now that it's due.
pub spec fn keeps_its_word(earlier: Game, game: Game, court: Court) -> Bool {
  exchange = game.relation(court).exchange
  match earlier.relation(court).exchange {
    :they_owe(debt) if game.month < debt.due => exchange == :they_owe(debt)
    :they_owe(debt) => exchange is not :they_owe(_) and has_answered(earlier, game, court, debt)
    else => exchange is not :they_owe(_)
  }
}

// Whether you owe a court the same until its date, and nothing after that.
pub spec fn waits_until_due(earlier: Game, game: Game, court: Court) -> Bool {
  (was, now) = (earlier.relation(court).exchange, game.relation(court).exchange)
  if was is :you_owe(debt) and game.month <= debt.due { now == was } else { now is not :you_owe(_) }
}

// Whether a court has kept its treaty, and taken no credit except for a new one or for neglect.
// A new one comes only as you sail, if you had the credit before the last post or after, and is
// paid for in full.
pub spec fn keeps_its_regard(earlier: Game, game: Game, court: Court) -> Bool {
  (was, now) = (earlier.relation(court), game.relation(court))
  is_neglected = was.exchange is :you_owe(debt) and game.month > debt.due
  spent = if now.has_treaty and not was.has_treaty { court.pride.treaty_price } else { 0 }
  if_outdone = if was.exchange is :they_owe(debt) { gifts.credit_for(debt.esteem) } else { 0 }
  (now.has_treaty or not was.has_treaty)
    and (is_neglected or now.credit >= was.credit - spent)
    and now.credit <= was.credit + if_outdone - spent
    and (spent == 0 or (game.month > last_month and (was.credit >= spent or now.credit >= 0)))
}

// Whether all that has changed among the treasures is that courts have sent you some.
pub spec fn only_brings_presents(earlier: Game, game: Game) -> Bool {
  game.offenses == earlier.offenses and every id: TreasureId {
    (was, now) = (earlier.treasure(id), game.treasure(id))
    now == was
      or (was.holder() is :court(court)
        and may_send_you(court, was)
        and game.relation(court).exchange is not :they_owe(_)
        and now.holder() == :you
        and now == Treasure { ..was, history: now.history })
  }
}

spec fn is_untouched(earlier: Game, game: Game, court: Court) -> Bool {
  game.relation(court) == earlier.relation(court) and every id: TreasureId {
    earlier.treasure(id).holder() != :court(court) or game.treasure(id) == earlier.treasure(id)
  }
}
