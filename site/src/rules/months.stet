// The turn of the month.
import random { Rng }
import ./answers { has_answered, may_send_you }
import ./courts { Court }
import ./dealer
import ./game { Game, Overture, last_month }
import ./gifts
import ./news_proofs { all_is_told }
import ./guests
import ./news { News, Report }
import ./shop
import ./society
import ./treasure { Treasure, TreasureId }
import ./treaties

pub const months_to_answer = 4

pub fn neglect_cost(court: Court, owed: Overture) -> Int { court.pride.slight + owed.worth / 8 }

pub fn advance(edit game: Game) {
  claim succeeds
  claim game.month == old game.month + 1 and game.offenses == old game.offenses
  claim game.purse >= old game.purse
  claim news_proofs.matches_histories(old game, game)
  claim if (old game).debts_are_true() { game.debts_are_true() }
  claim every id: TreasureId { is_left_fairly(old game, game, id) }
  claim every court: Court { keeps_its_word(old game, game, court) }
  claim every court: Court { keeps_its_regard(old game, game, court) }
  claim every court: Court { asks_fairly(old game, game, court) }
  claim every court: Court { announces_its_treaty(old game, game, court) }
  claim every court: Court {
    if game.has_sailed() { leaves_no_treaty_behind(old game, game, court) }
  }

  claim if game.month <= last_month { dealer.has_traded(old game, game) }

  // Until the last three months, you're never left with nothing to give and no way to get anything.
  claim if game.month <= last_month - 3 and needs_rescue(old game, game.purse) {
    any id: TreasureId { game.is_yours(id) }
  }

  ready = Court.all.filter(court => treaties.can_sign(game, court))
  game.fortunes.push(game.fortune())
  game.month += 1
  game.has_dined = false
  game.has_inquired = false
  settle_all(edit game)
  collect_income(edit game)
  if game.has_sailed() { return sign_on_the_quay(edit game, ready) }

  // Each month has its own stream, so that a saved game replays exactly.
  var rng = random.stream(game.seed, game.month)
  proof rescue_is_still_needed(old game, game)
  send_overture(edit game, edit rng)
  spec before_trade = game
  mind_their_own_affairs(edit game, edit rng)
  proof dealer.trade_after_others(old game, before_trade, game)
}

// A celebration's guests arrive after all other business.
fn mind_their_own_affairs(edit game: Game, edit rng: Rng) {
  claim all_is_told(old game, game) and society.leaves_you_alone(old game, game)
  claim dealer.has_traded(old game, game)

  society.stir(edit game, edit rng)
  spec before_trade = game
  dealer.trade(edit game, edit rng)
  proof dealer.trade_after_others(old game, before_trade, game)
  spec after_trade = game
  deliver_invitation(edit game)
  guests.arrive(edit game)
  proof dealer.trade_before_others(old game, after_trade, game)
}

// Whether the turn of a month has kept its hands off what's yours, and off a present that awaits
// its answer, and has brought you only what a court may send.
pub spec fn is_left_fairly(earlier: Game, game: Game, id: TreasureId) -> Bool {
  (was, now) = (earlier.treasure(id), game.treasure(id))
  now.traced == was.traced and match was.holder() {
    :you => now == was
    :dealer => now.holder() != :you
    :court(court) => if game.relation(court).exchange is :they_owe(_) {
      now.holder() == was.holder() and now.worth() == was.worth()
    } else {
      now.holder() != :you or (may_send_you(court, was) and now.worth() == was.worth())
    }
  }
}

// Whether a court that owed you an answer still owes the same, or has answered now that it's due.
pub spec fn keeps_its_word(earlier: Game, game: Game, court: Court) -> Bool {
  exchange = game.relation(court).exchange
  match earlier.relation(court).exchange {
    :they_owe(debt) if game.month < debt.due => exchange == :they_owe(debt)
    :they_owe(debt) => exchange is not :they_owe(_) and has_answered(earlier, game, court, debt)
    else => exchange is not :they_owe(_)
  }
}

// Whether you owe a court the same until its date, and after that only for a present that it has
// just sent, at its real worth and with your full time to answer.
pub spec fn asks_fairly(earlier: Game, game: Game, court: Court) -> Bool {
  (was, now) = (earlier.relation(court).exchange, game.relation(court).exchange)
  if was is :you_owe(owed) and game.month <= owed.due { return now == was }
  if now is :you_owe(debt) {
    earlier.treasure(debt.treasure).holder() == :court(court)
      and game.is_yours(debt.treasure)
      and debt.worth == game.treasure(debt.treasure).worth()
      and debt.due == game.month + months_to_answer - 1
  }
}

// Whether a court has kept its treaty, and taken no credit except for a new one or for neglect.
// A new one comes only as you sail, if you had the credit before the last post or after, and is
// paid for in full.
pub spec fn keeps_its_regard(earlier: Game, game: Game, court: Court) -> Bool {
  (was, now) = (earlier.relation(court), game.relation(court))
  is_neglected = was.exchange is :you_owe(debt) and game.month > debt.due
  spent = if now.has_treaty and not was.has_treaty { court.pride.treaty_price } else { 0 }
  if_outdone = if was.exchange is :they_owe(debt) { gifts.credit_for(debt.esteem) } else { 0 }
  (now.has_treaty or not was.has_treaty)
    and (is_neglected or now.credit >= was.credit - spent)
    and now.credit <= was.credit + if_outdone - spent
    and (spent == 0 or (game.month > last_month and (was.credit >= spent or now.credit >= 0)))
}

// Whether a court has signed, if you had the credit for it either before the last post or after.
spec fn leaves_no_treaty_behind(earlier: Game, game: Game, court: Court) -> Bool {
  (was, now) = (earlier.relation(court), game.relation(court))
  now.has_treaty or max(was.credit, now.credit) < court.pride.treaty_price
}

// Whether a treaty that's new is named in this month's post.
spec fn announces_its_treaty(earlier: Game, game: Game, court: Court) -> Bool {
  if game.relation(court).has_treaty and not earlier.relation(court).has_treaty {
    game.reports.has(Report { month: game.month, news: :signed_on_the_quay(court) })
  }
}

// Whether you have no treasure, await no answer and can buy nothing with this purse, and some court
// that you're even with has something that it may send you.
spec fn needs_rescue(game: Game, purse: Int) -> Bool {
  opaque
  has_nothing = every id: TreasureId {
    item = game.treasure(id)
    item.holder() != :you and (item.holder() != :dealer or item.worth() > purse)
  }

  awaits_nothing = every court: Court { game.relation(court).exchange is not :they_owe(_) }
  has_nothing and awaits_nothing and any court: Court { can_send(game, court) }
}

spec fn can_send(game: Game, court: Court) -> Bool {
  game.relation(court).exchange == :settled
    and any id: TreasureId { may_send_you(court, game.treasure(id)) }
}

proof fn rescue_is_still_needed(earlier: Game, game: Game) {
  require only_brings_presents(earlier, game)
  require every court: Court {
    keeps_its_word(earlier, game, court) and waits_until_due(earlier, game, court)
  }

  claim if needs_rescue(earlier, game.purse) {
    needs_rescue(game, game.purse) or any id: TreasureId { game.is_yours(id) }
  }
}

// Whether all that has changed among the treasures is that courts have sent you some.
spec fn only_brings_presents(earlier: Game, game: Game) -> Bool {
  game.offenses == earlier.offenses and every id: TreasureId {
    (was, now) = (earlier.treasure(id), game.treasure(id))
    now == was
      or (was.holder() is :court(court)
        and may_send_you(court, was)
        and game.relation(court).exchange is not :they_owe(_)
        and now.holder() == :you
        and now == Treasure { ..was, history: now.history })
  }
}

fn settle_all(edit game: Game) {
  claim all_is_told(old game, game) and only_brings_presents(old game, game)
  claim every court: Court { keeps_its_word(old game, game, court) }
  claim every court: Court { keeps_its_regard(old game, game, court) }
  claim every court: Court { waits_until_due(old game, game, court) }

  for at, court in Court.all {
    invariant every other: Court { keeps_its_regard(old game, game, other) }
    invariant all_is_told(old game, game) and only_brings_presents(old game, game)
    invariant every other: Court {
      if Int(other) < at {
        keeps_its_word(old game, game, other) and waits_until_due(old game, game, other)
      } else {
        is_untouched(old game, game, other)
      }
    }

    settle(edit game, court)
  }
}

spec fn waits_until_due(earlier: Game, game: Game, court: Court) -> Bool {
  (was, now) = (earlier.relation(court).exchange, game.relation(court).exchange)
  if was is :you_owe(debt) and game.month <= debt.due { now == was } else { now is not :you_owe(_) }
}

spec fn is_untouched(earlier: Game, game: Game, court: Court) -> Bool {
  game.relation(court) == earlier.relation(court) and every id: TreasureId {
    earlier.treasure(id).holder() != :court(court) or game.treasure(id) == earlier.treasure(id)
  }
}

// A court's answer comes at the start of the month that it's due, and yours may take all of it.
fn settle(edit game: Game, court: Court) {
  spec before = (old game).relation(court)
  claim if before.exchange is :you_owe(debt) and game.month <= debt.due {
    identical(game, old game)
  }

  claim if before.exchange is :they_owe(debt) {
    (game.relation(court).exchange == :settled) == (game.month >= debt.due)
  }

  claim all_is_told(old game, game) and only_brings_presents(old game, game)
  claim keeps_its_word(old game, game, court) and keeps_its_regard(old game, game, court)
  claim waits_until_due(old game, game, court)
  claim every other: Court { other == court or is_untouched(old game, game, other) }

  match game.relation(court).exchange {
    :they_owe(debt) if game.month >= debt.due => {
      news = match answers.answer(edit game, court, debt) {
        some(id) => News.answered(court, debt.treasure, id)
        none => News.outdone(court, debt.treasure, gifts.credit_for(debt.esteem))
      }

      game.report(news)
    }
    :you_owe(debt) if game.month > debt.due => {
      game.relation(court).credit -= neglect_cost(court, debt)
      game.relation(court).exchange = :settled
      game.report(:neglected(court, debt.treasure, neglect_cost(court, debt)))
    }
    else => {}
  }
}

// Credit can arrive with the very last post, when you've no move left to spend it. And the treaties
// that were `ready` before it came are signed whatever it has cost you.
fn sign_on_the_quay(edit game: Game, ready: [Court]) {
  claim succeeds and all_is_told(old game, game)
  claim identical(game, Game { ..old game, relations: game.relations, reports: game.reports })
  claim every court: Court { announces_its_treaty(old game, game, court) }
  claim every court: Court {
    (was, now) = ((old game).relation(court), game.relation(court))
    price = court.pride.treaty_price
    if not was.has_treaty and (ready.has(court) or was.credit >= price) {
      now.has_treaty and now.credit == was.credit - price and now.exchange == was.exchange
    } else {
      now == was
    }
  }

  for court in Court.all {
    if game.relation(court).has_treaty { continue }
    if ready.has(court) or treaties.can_sign(game, court) {
      treaties.seal(edit game, court)
      game.report(:signed_on_the_quay(court))
    }
  }
}

fn collect_income(edit game: Game) {
  claim all_is_told(old game, game)

  income = treaties.income(game)
  if income == 0 { return }
  game.purse += income
  game.report(:income(income))
}

fn deliver_invitation(edit game: Game) {
  claim all_is_told(old game, game) and society.leaves_you_alone(old game, game)

  if game.invitation() is some(celebration) and game.month == celebration.invitation_month() {
    game.report(:invited(celebration))
  }
}

// You've no treasure left, none on its way, and too little money for any in the dealer's window.
fn is_stuck(game: Game) -> Bool {
  claim if needs_rescue(game, game.purse) { result }

  game.fortune() == game.purse
    and game.treasures.held_by(:dealer).all(item => shop.purchase_price(item) > game.purse)
}

// Now and then a court sends a present unasked. One always does if you're stuck, so that no mistake
// ends the game.
fn send_overture(edit game: Game, edit rng: Rng) {
  claim all_is_told(old game, game) and only_brings_presents(old game, game)
  claim every each: Court {
    (was, now) = ((old game).relation(each).exchange, game.relation(each).exchange)
    now == was or (was == :settled and now is :you_owe(_) and asks_fairly(old game, game, each))
  }

  claim if game.month <= last_month - 3 and needs_rescue(old game, game.purse) {
    any id: TreasureId { game.is_yours(id) }
  }

  due = game.month + months_to_answer - 1
  if due > last_month or not (is_stuck(game) or rng.chance(0.35)) { return }

  // It's about as fine as one of your own, so that there's a hope of answering it.
  wanted_worth = game.fortune() / 5
  senders = Court.all.filter(court => {
    game.relation(court).exchange == :settled
      and not answers.presents_for_you(game, court).is_empty()
  })

  court = rng.choice(senders) else return
  choices = answers.presents_for_you(game, court)
  present = choices.min_by(item => (item.worth() - wanted_worth).abs()) else return

  game.treasures.hand_over(present.id, :court(court), :you, game.month)
  overture = Overture { treasure: present.id, worth: present.worth(), due }
  game.relation(court).exchange = :you_owe(overture)
  game.report(:overture(court, present.id, due))
}
