// Everything that you can do. A saved game is just its edition, its seed and its moves.
import json { Json }
import ./celebrations
import ./courts { Court }
import ./debts
import ./dinners
import ./game { Game, Refusal }
import ./gifts
import ./news_proofs
import ./months
import ./overtures
import ./secretary
import ./shop
import ./treasure { TreasureId }
import ./treaties

pub type Move =
  | give(TreasureId, Court)
  | sell(TreasureId)
  | buy(TreasureId)
  | repair(TreasureId)
  | engrave(TreasureId, Court)
  | inquire(TreasureId)
  | dine(TreasureId, List<Court>)
  | attend(TreasureId)
  | sign(Court)
  | end_month

// Add one whenever the same seed and moves could give a different game. README.md says more.
pub const edition = 5

// No field has a default, since a save that had lost one would open as some other game.
pub data Diary { edition: Int, seed: u32, moves: List<Move> }

pub Move is Json
pub Diary is Json

pub fn Diary.new(seed: u32, take moves: List<Move>) -> Diary { Diary { edition, seed, moves } }

// The page changes the game in no other way, so these claims cover a move that's added later too.
pub fn play(edit game: Game, move: Move) {
  claim if fails { identical(game, old game) }
  claim if (old game).is_over() { fails } else { succeeds or not is_always_open(old game, move) }
  claim if succeeds {
    game.month == old game.month + (if move == :end_month { 1 } else { 0 })
  }

  // No move changes who is to celebrate, or when.
  claim game.calendar == old game.calendar

  // The histories and the news gain just what happened, and the dates stay in order.
  claim if succeeds { is_recorded(old game, game, move) }
  claim move == :end_month or game.reports == old game.reports
  claim if (old game.treasures).is_dated_up_to(old game.month) {
    game.treasures.is_dated_up_to(game.month)
  }

  // No move makes an old rumor false.
  claim if news_proofs.rumors_are_true(old game) { news_proofs.rumors_are_true(game) }

  // A court owes you an answer to your present's real worth until it's due, and then gives it.
  claim if (old game).debts_are_true() { game.debts_are_true() }
  claim every court: Court { fails or keeps_fair_accounts(old game, game, move, court) }

  // However the posting ends, it never loses a treaty that you could have signed just before.
  claim every court: Court {
    if succeeds and game.is_over() and treaties.can_sign(old game, court) {
      game.relation(court).has_treaty
    }
  }

  // Only a regift offends.
  claim if succeeds {
    game.offenses == old game.offenses + (if is_regift(old game, move) { 1 } else { 0 })
  }

  claim every court: Court { takes_no_other_offense(old game, game, move, court) }

  // A regift always costs credit.
  claim every court: Court {
    if succeeds and offends(old game, move, court) {
      game.relation(court).credit < (old game).relation(court).credit
    }
  }

  // A public present pleases each other court that's there, and changes nothing with the rest.
  claim every court: Court {
    if succeeds and move is :attend(_) and not offends(old game, move, court) {
      (was, now) = ((old game).relation(court), game.relation(court))
      if is_present(old game, move, court) { now.credit > was.credit } else { now == was }
    }
  }

  // A treasure of yours stays just as it is until you do something with it.
  claim every id: TreasureId {
    if (old game).is_yours(id) and subject(move) != id {
      game.treasure(id) == (old game).treasure(id)
    }
  }

  // Gaps are filled only by an inquiry, a dinner or an offense, and only in the history so far.
  claim every id: TreasureId {
    (was, now) = ((old game).treasure(id), game.treasure(id))
    tells_all = move is :inquire(_) | :dine(_, _) or is_regift(old game, move)
    now.traced == was.traced
      or (tells_all and subject(move) == id and now.traced == was.history.stays.size)
  }

  // You can do nothing with anyone else's treasure, except buy it.
  claim if succeeds and subject(move) is some(id) { move is :buy(_) or (old game).is_yours(id) }

  // Only a sale, a toast or the month's income brings money, and none of them takes any.
  claim if move is :sell(_) | :attend(_) | :end_month {
    game.purse >= old game.purse
  } else {
    game.purse <= old game.purse
  }

  if game.is_over() { fail Refusal.posting_is_over }
  match move {
    :give(id, court) => _ = gifts.give(edit game, id, court)
    :sell(id) => shop.sell(edit game, id)
    :buy(id) => shop.buy(edit game, id)
    :repair(id) => shop.repair(edit game, id)
    :engrave(id, court) => shop.engrave(edit game, id, court)
    :inquire(id) => secretary.inquire(edit game, id)
    :dine(id, guests) => dinners.host(edit game, id, guests)
    :attend(id) => celebrations.attend(edit game, id)
    :sign(court) => treaties.sign(edit game, court)
    :end_month => months.advance(edit game)
  }
}

// The moves that are never refused while the posting lasts.
spec fn is_always_open(game: Game, move: Move) -> Bool {
  match move {
    :give(id, court) => gifts.is_acceptable(game, id, court)
    :sell(id) => game.is_yours(id)
    :end_month => true
    else => false
  }
}

// Whether the histories have gained just what happened in this move, under the right month.
spec fn is_recorded(earlier: Game, game: Game, move: Move) -> Bool {
  (was, now) = (earlier.treasures, game.treasures)
  match move {
    :give(id, court) => now.records_handover(was, id, :you, :court(court), earlier.month)
    :sell(id) => now.records_handover(was, id, :you, :dealer, earlier.month)
    :buy(id) => now.records_handover(was, id, :dealer, :you, earlier.month)
    :dine(id, guests) => {
      earlier.is_yours(id)
        and now.get(id).history.adds_guests(was.get(id).history, guests)
        and now.differs_only_in(was, id)
    }
    :attend(id) => {
      earlier.celebration() is some(celebration)
        and celebrations.is_recorded(earlier, game, celebration, id)
    }
    :end_month => news_proofs.matches_histories(earlier, game)
    else => every id: TreasureId { now.get(id).history == was.get(id).history }
  }
}

// Whether a debt, yours or the court's, has begun or ended only by a present or by falling due.
spec fn keeps_fair_accounts(earlier: Game, game: Game, move: Move, court: Court) -> Bool {
  match move {
    :give(id, _) | :attend(id)
      if receiver(earlier, move) == court and not offends(earlier, move, court) =>
        gifts.opens_or_answers(earlier, game, id, court)
    :end_month =>
      debts.keeps_its_word(earlier, game, court) and overtures.asks_fairly(earlier, game, court)
    else => game.relation(court).exchange == earlier.relation(court).exchange
  }
}

spec fn receiver(game: Game, move: Move) -> Court? {
  match move {
    :give(_, court) => some(court)
    :attend(_) => game.celebration()?.host
    else => none
  }
}

// Whether the move gives a present, and this court is there to see it.
spec fn is_present(game: Game, move: Move, court: Court) -> Bool {
  receiver(game, move) == court
    or (move is :attend(_) and game.celebration() is some(it) and it.guests.has(court))
}

spec fn offends(game: Game, move: Move, court: Court) -> Bool {
  is_present(game, move, court)
    and subject(move) is some(id)
    and any stay in game.treasure(id).history.stays {
      stay.holder == :court(court) or stay.guests.has(court)
    }
}

spec fn is_regift(game: Game, move: Move) -> Bool {
  any court: Court { offends(game, move, court) }
}

// Whether a court has kept its treaty, and taken credit only for a regift, a treaty or neglect.
spec fn takes_no_other_offense(earlier: Game, game: Game, move: Move, court: Court) -> Bool {
  (was, now) = (earlier.relation(court), game.relation(court))
  match move {
    :give(_, _) | :attend(_) if offends(earlier, move, court) => now.has_treaty == was.has_treaty
    :sign(signer) if signer == court => treaties.spends_only_on_treaty(earlier, game, court)
    :end_month => debts.keeps_its_regard(earlier, game, court)
    else => now.has_treaty == was.has_treaty and now.credit >= was.credit
  }
}

spec fn subject(move: Move) -> TreasureId? {
  match move {
    :give(id, _) | :engrave(id, _) | :dine(id, _) => some(id)
    :sell(id) | :buy(id) | :repair(id) | :inquire(id) | :attend(id) => some(id)
    :sign(_) | :end_month => none
  }
}

// A diary that was edited by hand may have moves that the rules refuse, and then this fails.
pub fn Diary.replay(self) -> Game {
  claim if succeeds {
    result.debts_are_true() and result.treasures.is_dated_up_to(result.month)
  }

  // In any game that the page can show, all the gossip so far is true.
  claim if succeeds { news_proofs.rumors_are_true(result) }

  // If there's a game, every move was made in it, in order, and none was refused.
  claim before play(_, move) { @moves.get(play.calls.size) == move }
  claim if succeeds { play.calls.size == @moves.size and play never failed _ }

  var game = Game(@seed)
  for move in @moves { play(edit game, move) }
  game
}

// This is here for its claim. It makes the moves as the page does, and they never make a profit.
pub fn selling_back_never_pays(
  edit game: Game,
  id: TreasureId,
  repairs: Bool,
  arms: Court?,
) -> Bool {
  claim if succeeds { result }

  purse_before = game.purse
  play(edit game, :buy(id))
  if repairs { play(edit game, :repair(id)) }
  if arms is some(court) { play(edit game, :engrave(id, court)) }
  play(edit game, :sell(id))
  game.purse <= purse_before
}
