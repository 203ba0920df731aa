// The turn of the month.
import random { Rng }
import ./answers { may_send_you }
import ./courts { Court }
import ./dealer
import ./debts
import ./game { Game, last_month }
import ./guests
import ./news_proofs { all_is_told }
import ./overtures { leaves_time_to_answer, needs_rescue }
import ./quay
import ./society { leaves_you_alone }
import ./treasure { TreasureId }
import ./treaties

pub fn advance(edit game: Game) {
  claim succeeds
  claim game.month == old game.month + 1 and game.offenses == old game.offenses
  claim game.purse >= old game.purse
  claim news_proofs.matches_histories(old game, game)
  claim if (old game).debts_are_true() { game.debts_are_true() }
  claim every id: TreasureId { is_left_fairly(old game, game, id) }
  claim every court: Court { debts.keeps_its_word(old game, game, court) }
  claim every court: Court { debts.keeps_its_regard(old game, game, court) }
  claim every court: Court { overtures.asks_fairly(old game, game, court) }
  claim every court: Court { quay.announces_its_treaty(old game, game, court) }
  claim every court: Court {
    if game.has_sailed() { quay.leaves_no_treaty_behind(old game, game, court) }
  }

  claim if game.month <= last_month { dealer.has_traded(old game, game) }

  // Until the last three months, you're never left with nothing to give and no way to get anything.
  claim if leaves_time_to_answer(game.month) and needs_rescue(old game, game.purse) {
    any id: TreasureId { game.is_yours(id) }
  }

  if game.month >= last_month {
    sail_home(edit game)
  } else {
    turn_the_calendar(edit game)

    // Each month has its own stream, so that a saved game replays exactly.
    var rng = random.stream(game.seed, game.month)
    proof overtures.rescue_is_still_needed(old game, game)
    overtures.send(edit game, edit rng)
    spec before_trade = game
    mind_their_own_affairs(edit game, edit rng)
    proof dealer.trade_after_others(old game, before_trade, game)
    spec after_trade = game
    see_to_celebrations(edit game)
    proof dealer.trade_before_others(old game, after_trade, game)
  }
}

// One last post meets you on the quay, and it may take away credit that was enough for a treaty.
fn sail_home(edit game: Game) {
  ready = Court.all.filter(court => treaties.can_sign(game, court))
  turn_the_calendar(edit game)
  quay.sign_treaties(edit game, ready)
}

// What every post brings, even the last.
fn turn_the_calendar(edit game: Game) {
  game.fortunes.push(game.fortune())
  game.month += 1
  game.has_dined = false
  game.has_inquired = false
  debts.settle_all(edit game)
  collect_income(edit game)
}

fn collect_income(edit game: Game) {
  claim all_is_told(old game, game) and game.purse >= old game.purse

  income = treaties.income(game)
  if income == 0 { return }
  game.purse += income
  game.report(:income(income))
}

fn mind_their_own_affairs(edit game: Game, edit rng: Rng) {
  claim all_is_told(old game, game) and leaves_you_alone(old game, game)
  claim dealer.has_traded(old game, game)

  society.stir(edit game, edit rng)
  spec before_trade = game
  dealer.trade(edit game, edit rng)
  proof dealer.trade_after_others(old game, before_trade, game)
}

// A celebration's guests arrive after all other business.
fn see_to_celebrations(edit game: Game) {
  claim all_is_told(old game, game) and leaves_you_alone(old game, game)
  claim dealer.has_same_window(old game, game)

  deliver_invitation(edit game)
  guests.arrive(edit game)
}

fn deliver_invitation(edit game: Game) {
  claim all_is_told(old game, game) and leaves_you_alone(old game, game)

  if game.invitation() is some(celebration) and game.month == celebration.invitation_month() {
    game.report(:invited(celebration))
  }
}

// Whether the turn of a month has kept its hands off what's yours, and off a present that awaits
// its answer, and has brought you only what a court may send.
spec fn is_left_fairly(earlier: Game, game: Game, id: TreasureId) -> Bool {
  (was, now) = (earlier.treasure(id), game.treasure(id))
  now.traced == was.traced and match was.holder() {
    :you => now == was
    :dealer => now.holder() != :you
    :court(court) => if game.relation(court).exchange is :they_owe(_) {
      now.holder() == was.holder() and now.worth() == was.worth()
    } else {
      now.holder() != :you or (may_send_you(court, was) and now.worth() == was.worth())
    }
  }
}
