// Giving a present in public, to a celebration's host and in front of its two guests.
import ./calendar { Celebration }
import ./courts { Court, Holder }
import ./game { Game, Refusal }
import ./gifts { Prospect, Reception }
import ./guests
import ./provenance { Stay }
import ./treasure { Treasure, TreasureId }

// How the three courts took your present, apart from what a toast adds.
pub data Receptions { host: Reception, guests: [Reception; 2] }

pub fn Receptions.everyone(self) -> [Reception; 3] { [@host, @guests[0], @guests[1]] }

pub fn Receptions.offended(self) -> List<Court> {
  claim result.is_empty()
    == (@host.mood != :offended and @guests[0].mood != :offended and @guests[1].mood != :offended)

  @everyone().filter(reception => reception.mood == :offended).map(reception => reception.court)
}

// How a celebration went for you.
pub data Attendance { month: Int, present: TreasureId, receptions: Receptions, is_toast: Bool }

pub fn toast_credit(celebration: Celebration) -> Int { celebration.host.pride.treaty_price / 3 }

pub fn toast_crowns(celebration: Celebration) -> Int { celebration.standard / 2 }

// The least that the host has to value your present at, for you to be the toast this month.
pub fn toast_mark(game: Game, celebration: Celebration) -> Int {
  claim result >= celebration.standard
  claim every report in game.reports {
    if report.month == game.month and report.news is :brought(_, _, _, _, esteem) {
      result > esteem
    }
  }

  claim result == celebration.standard or any report in game.reports {
    report.month == game.month
      and report.news is :brought(_, _, _, _, esteem)
      and result == esteem + 1
  }

  var mark: Int = celebration.standard
  rivals = guests.presents(game)
  for rival in rivals { mark = max(mark, rival.esteem + 1) }
  prove every rival in rivals { mark > rival.esteem }
  mark
}

// How a guest takes your present if it doesn't remember it, whatever either of you owes.
fn hoped_from_guest(item: Treasure, guest: Court) -> Reception {
  Reception { court: guest, mood: :pleased, credit: gifts.credit_for(item.esteem(guest)) }
}

// What would come of attending with a treasure, as far as you can know.
pub data Forecast { host: Prospect, guests: [Prospect; 2], is_fine_enough: Bool }

pub fn Forecast.everyone(self) -> [Prospect; 3] { [@host, @guests[0], @guests[1]] }

pub fn forecast(game: Game, celebration: Celebration, id: TreasureId) -> Forecast {
  item = game.treasure(id)
  [first, second] = celebration.guests
  Forecast {
    host: gifts.prospect(game, id, celebration.host),
    guests: [
      Prospect(game, id, first, hoped_from_guest(item, first)),
      Prospect(game, id, second, hoped_from_guest(item, second)),
    ],
    is_fine_enough: item.esteem(celebration.host) >= toast_mark(game, celebration),
  }
}

// The celebration that you couldn't attend if you put this court in your debt now.
pub fn at_stake(game: Game, court: Court) -> Celebration? {
  invitation = try game.invitation()
  if invitation.host != court or game.attendance(invitation.month) is not none { return none }
  if game.month + court.delay > invitation.month { invitation } else { none }
}

// Whether you've shown the treasure to just the two guests and given it to the host, and no other
// treasure has changed.
pub spec fn is_recorded(
  earlier: Game,
  game: Game,
  celebration: Celebration,
  id: TreasureId,
) -> Bool {
  next = Stay { holder: :court(celebration.host), giver: Holder.you, since: earlier.month }
  earlier.is_yours(id)
    and game.treasure(id).history
      .adds_guests_and_stay(earlier.treasure(id).history, celebration.guests, next)
    and game.treasures.differs_only_in(earlier.treasures, id)
}

spec fn offends_anyone(item: Treasure, celebration: Celebration) -> Bool {
  item.history.is_remembered_by(celebration.host)
    or item.history.is_remembered_by(celebration.guests[0])
    or item.history.is_remembered_by(celebration.guests[1])
}

spec fn deserves_the_toast(game: Game, celebration: Celebration, id: TreasureId) -> Bool {
  value = game.treasure(id).esteem(celebration.host)
  not offends_anyone(game.treasure(id), celebration)
    and value >= celebration.standard
    and every report in game.reports {
      if report.month == game.month and report.news is :brought(_, _, _, _, rival) { value > rival }
    }
}

// Whether a court that's there has judged the present for itself, and one that isn't is as it was.
spec fn judges_fairly(
  earlier: Game,
  game: Game,
  celebration: Celebration,
  id: TreasureId,
  court: Court,
) -> Bool {
  (was, now) = (earlier.relation(court), game.relation(court))
  if court != celebration.host and not celebration.guests.has(court) { return now == was }
  if now.has_treaty != was.has_treaty { return false }
  if earlier.treasure(id).history.is_remembered_by(court) {
    return now.credit == was.credit - gifts.offense_cost(earlier, court)
      and now.exchange == was.exchange
  }

  now.credit > was.credit
    and if court == celebration.host {
      gifts.opens_or_answers(earlier, game, id, court)
    } else {
      now.exchange == was.exchange
    }
}

// Whether each court has judged fairly, and you're caught once and the treasure traced just if one
// of them was offended.
spec fn is_fairly_received(
  earlier: Game,
  game: Game,
  celebration: Celebration,
  id: TreasureId,
) -> Bool {
  given = earlier.treasure(id)
  is_caught = offends_anyone(given, celebration)
  game.offenses == earlier.offenses + (if is_caught { 1 } else { 0 })
    and game.treasure(id).traced
      == (if is_caught { given.history.stays.size } else { given.traced })
    and every court: Court { judges_fairly(earlier, game, celebration, id, court) }
}

pub fn attend(edit game: Game, id: TreasureId) {
  spec party = (old game).celebration()
  claim succeeds
    == (party is some(it)
      and (old game).attendance(old game.month) is none
      and gifts.is_acceptable(old game, id, it.host))
  claim if fails { identical(game, old game) } else { game.attendance(game.month) is not none }
  claim if (old game).debts_are_true() { game.debts_are_true() }
  claim if succeeds and party is some(it) { is_recorded(old game, game, it, id) }
  claim if succeeds and party is some(it) { is_fairly_received(old game, game, it, id) }
  claim if succeeds and party is some(it) {
    game.purse
      == old game.purse + (if deserves_the_toast(old game, it, id) { it.standard / 2 } else { 0 })
  }

  celebration = game.celebration() else fail Refusal.no_celebration
  if game.attendance(game.month) is not none { fail Refusal.once_a_month }

  // A present that's refused is turned away at the door, before anyone has seen it.
  _ = gifts.hoped_reception(game, id, celebration.host)
  is_fine_enough = game.treasure(id).esteem(celebration.host) >= toast_mark(game, celebration)

  receptions = give_in_public(edit game, celebration, id)
  is_toast = is_fine_enough and receptions.offended().is_empty()
  if is_toast {
    game.relation(celebration.host).credit += toast_credit(celebration)
    game.purse += toast_crowns(celebration)
  }

  game.attendances.push(Attendance { month: game.month, present: id, receptions, is_toast })
}

fn give_in_public(edit game: Game, celebration: Celebration, id: TreasureId) -> Receptions {
  proved require gifts.is_acceptable(game, id, celebration.host)
  spec given = (old game).treasure(id)
  claim succeeds and game.purse == old game.purse
  claim if (old game).debts_are_true() { game.debts_are_true() }
  claim is_recorded(old game, game, celebration, id)
  claim is_fairly_received(old game, game, celebration, id)
  claim succeeds and every at, court in celebration.courts() {
    reception = result.everyone()[at]
    reception.court == court
      and (reception.mood == :offended) == given.history.is_remembered_by(court)
  }

  [first, second] = celebration.guests
  receptions = Receptions {
    host: gifts.real_reception(game, id, celebration.host),
    guests: [guest_reception(game, id, first), guest_reception(game, id, second)],
  }

  is_caught = not receptions.offended().is_empty()

  // The receptions agree with the history as it was before anyone saw the present.
  prove is_caught == offends_anyone(given, celebration)
  if is_caught { gifts.get_caught(edit game, id) }
  show_to_guests(edit game, id, receptions.guests)
  spec shown = game
  prove shown.relation(celebration.host) == (old game).relation(celebration.host)

  // The guests have now judged it, and the host is next.
  prove every court: Court {
    court == celebration.host or judges_fairly(old game, shown, celebration, id, court)
  }

  gifts.deliver(edit game, id, receptions.host)

  // The host has judged it too.
  prove judges_fairly(old game, game, celebration, id, celebration.host)

  // Its history has gained the two guests, and then the host's stay.
  proof provenance.showing_then_passing(
    given.history,
    shown.treasure(id).history,
    game.treasure(id).history,
    celebration.guests,
    :court(celebration.host),
    game.month,
  )

  receptions
}

fn guest_reception(game: Game, id: TreasureId, guest: Court) -> Reception {
  spec is_remembered = game.treasure(id).history.is_remembered_by(guest)
  claim result.court == guest and (result.mood == :offended) == is_remembered
  claim if is_remembered {
    result.credit == -gifts.offense_cost(game, guest)
  } else {
    result.credit > 0
  }

  gifts.unless_remembered(game, id, hoped_from_guest(game.treasure(id), guest))
}

fn show_to_guests(edit game: Game, id: TreasureId, receptions: [Reception; 2]) {
  spec was = (old game).treasure(id)
  claim if (old game).debts_are_true() { game.debts_are_true() }
  claim game.treasures.differs_only_in(old game.treasures, id)
  claim game.treasure(id) == Treasure { ..was, history: game.treasure(id).history }
  claim game.treasure(id).history
    .adds_guests(was.history, [receptions[0].court, receptions[1].court])

  [first, second] = receptions
  show_to_guest(edit game, id, first)
  show_to_guest(edit game, id, second)
}

fn show_to_guest(edit game: Game, id: TreasureId, reception: Reception) {
  game.relation(reception.court).credit += reception.credit
  game.treasures.show(id, reception.court)
}
