// The turn of the month.
import random { Rng }
import ./answers
import ./courts { Court }
import ./game { Debt, Game, last_month }
import ./gifts
import ./news { News }
import ./society
import ./treaties

pub const months_to_answer = 4

pub fn neglect_cost(court: Court, debt: Debt) -> Int { court.pride.slight + debt.worth / 8 }

pub fn advance(edit game: Game) {
  game.fortunes.push(game.fortune())
  game.month += 1
  game.has_dined = false
  game.has_inquired = false
  for court in Court.all { settle(edit game, court) }
  collect_income(edit game)
  if game.month > last_month { return sign_on_the_quay(edit game) }

  // Each month has its own stream, so that a saved game replays exactly.
  var rng = random.stream(game.seed, game.month)
  send_overture(edit game, edit rng)
  society.stir(edit game, edit rng)
}

// A court's answer comes at the start of the month that it's due, and yours may take all of it.
fn settle(edit game: Game, court: Court) {
  spec before = (old game).relation(court)
  claim if before.exchange is :you_owe(debt) and game.month <= debt.due {
    identical(game, old game)
  }

  claim if before.exchange is :they_owe(debt) {
    (game.relation(court).exchange == :settled) == (game.month >= debt.due)
  }

  match game.relation(court).exchange {
    :they_owe(debt) if game.month >= debt.due => {
      news = match answers.answer(edit game, court, debt) {
        some(id) => News.answered(court, debt.treasure, id)
        none => News.outdone(court, debt.treasure, gifts.credit_for(debt.esteem))
      }

      game.report(news)
    }
    :you_owe(debt) if game.month > debt.due => {
      game.relation(court).credit -= neglect_cost(court, debt)
      game.relation(court).exchange = :settled
      game.report(:neglected(court, debt.treasure, neglect_cost(court, debt)))
    }
    else => {}
  }
}

// Credit can arrive with the very last post, when you've no move left to spend it.
fn sign_on_the_quay(edit game: Game) {
  for court in Court.all {
    if treaties.can_sign(game, court) { treaties.sign(edit game, court) }
  }
}

fn collect_income(edit game: Game) {
  income = treaties.income(game)
  if income == 0 { return }
  game.purse += income
  game.report(:income(income))
}

// Now and then a court sends a present unasked. One always does if you've no treasure left and
// none on its way, so that no mistake ends the game.
fn send_overture(edit game: Game, edit rng: Rng) {
  due = game.month + months_to_answer - 1
  is_destitute = game.fortune() == game.purse
  if due > last_month or not (is_destitute or rng.chance(0.35)) { return }

  // It's about as fine as one of your own, so that there's a hope of answering it.
  wanted_worth = game.fortune() / 5
  senders = Court.all.filter(court => {
    game.relation(court).exchange == :settled
      and not answers.presents_for_you(game, court).is_empty()
  })

  court = rng.choice(senders) else return
  choices = answers.presents_for_you(game, court)
  present = choices.min_by(item => (item.worth() - wanted_worth).abs()) else return

  game.treasures.hand_over(present.id, :court(court), :you, game.month)
  debt = Debt { treasure: present.id, worth: present.worth(), esteem: present.worth(), due }
  game.relation(court).exchange = :you_owe(debt)
  game.report(:overture(court, present.id, due))
}
