// The presents that courts send you unasked.
import random { Rng }
import ./answers { may_send_you }
import ./courts { Court }
import ./debts { keeps_its_word, only_brings_presents, waits_until_due }
import ./game { Game, Overture, last_month }
import ./news_proofs { all_is_told }
import ./shop
import ./treasure { TreasureId }

pub const months_to_answer = 4

// Now and then a court sends a present unasked. One always does if you're stuck, so that no mistake
// ends the game.
pub fn send(edit game: Game, edit rng: Rng) {
  claim all_is_told(old game, game) and only_brings_presents(old game, game)
  claim every each: Court {
    (was, now) = ((old game).relation(each).exchange, game.relation(each).exchange)
    now == was or (was == :settled and now is :you_owe(_) and asks_fairly(old game, game, each))
  }

  claim if leaves_time_to_answer(game.month) and needs_rescue(old game, game.purse) {
    any id: TreasureId { game.is_yours(id) }
  }

  due = game.month + months_to_answer - 1
  if due > last_month or not (is_stuck(game) or rng.chance(0.35)) { return }

  // It's about as fine as one of your own, so that there's a hope of answering it.
  wanted_worth = game.fortune() / 5
  senders = Court.all.filter(court => {
    game.relation(court).exchange == :settled
      and not answers.presents_for_you(game, court).is_empty()
  })

  court = rng.choice(senders) else return
  choices = answers.presents_for_you(game, court)
  present = choices.min_by(item => (item.worth() - wanted_worth).abs()) else return

  game.treasures.hand_over(present.id, :court(court), :you, game.month)
  overture = Overture { treasure: present.id, worth: present.worth(), due }
  game.relation(court).exchange = :you_owe(overture)
  game.report(:overture(court, present.id, due))
}

// You've no treasure left, none on its way, and too little money for any in the dealer's window.
fn is_stuck(game: Game) -> Bool {
  claim if needs_rescue(game, game.purse) { result }

  game.fortune() == game.purse
    and game.treasures.held_by(:dealer).all(item => shop.purchase_price(item) > game.purse)
}

// Whether you owe a court the same until its date, and after that only for a present that it has
// just sent, at its real worth and with your full time to answer.
pub spec fn asks_fairly(earlier: Game, game: Game, court: Court) -> Bool {
  (was, now) = (earlier.relation(court).exchange, game.relation(court).exchange)
  if was is :you_owe(owed) and game.month <= owed.due { return now == was }
  if now is :you_owe(debt) {
    earlier.treasure(debt.treasure).holder() == :court(court)
      and game.is_yours(debt.treasure)
      and debt.worth == game.treasure(debt.treasure).worth()
      and debt.due == game.month + months_to_answer - 1
  }
}

// None is sent in the last three months, since your four months to answer would outlast the
// posting. The number is spelled out, so that a slip in the code's dates isn't shared.
pub spec fn leaves_time_to_answer(month: Int) -> Bool { month <= last_month - 3 }

// Whether you have no treasure, await no answer and can buy nothing with this purse, and some court
// that you're even with has something that it may send you.
pub spec fn needs_rescue(game: Game, purse: Int) -> Bool {
  opaque
  has_nothing = every id: TreasureId {
    item = game.treasure(id)
    item.holder() != :you and (item.holder() != :dealer or item.worth() > purse)
  }

  awaits_nothing = every court: Court { game.relation(court).exchange is not :they_owe(_) }
  has_nothing and awaits_nothing and any court: Court { can_send(game, court) }
}

spec fn can_send(game: Game, court: Court) -> Bool {
  game.relation(court).exchange == :settled
    and any id: TreasureId { may_send_you(court, game.treasure(id)) }
}

pub proof fn rescue_is_still_needed(earlier: Game, game: Game) {
  require only_brings_presents(earlier, game)
  require every court: Court {
    keeps_its_word(earlier, game, court) and waits_until_due(earlier, game, court)
  }

  claim if needs_rescue(earlier, game.purse) {
    needs_rescue(game, game.purse) or any id: TreasureId { game.is_yours(id) }
  }
}
