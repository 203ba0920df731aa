// Giving a present in public, to a celebration's host and in front of its two guests.
import ./calendar { Celebration }
import ./courts { Court, Holder }
import ./game { Game, Refusal }
import ./gifts { Reception }
import ./provenance { Stay }
import ./secretary { Advice }
import ./treasure { Treasure, TreasureId }

// How a celebration went for you. The receptions are in the order of its `courts()`, and leave out
// what a toast adds.
pub data Attendance { month: Int, present: TreasureId, receptions: [Reception; 3], is_toast: Bool }

pub fn toast_credit(celebration: Celebration) -> Int { celebration.host.pride.treaty_price / 3 }

pub fn toast_crowns(celebration: Celebration) -> Int { celebration.standard / 2 }

// The least that the host has to value your present at, for you to be the toast this month.
pub fn toast_mark(game: Game, celebration: Celebration) -> Int {
  claim result >= celebration.standard
  claim every report in game.reports {
    if report.month == game.month and report.news is :brought(_, _, _, _, esteem) {
      result > esteem
    }
  }

  claim result == celebration.standard or any report in game.reports {
    report.month == game.month
      and report.news is :brought(_, _, _, _, esteem)
      and result == esteem + 1
  }

  var mark: Int = celebration.standard
  for report in game.reports {
    if report.month == game.month and report.news is :brought(_, _, _, _, esteem) {
      mark = max(mark, esteem + 1)
    }
  }

  mark
}

// What a guest gives if it doesn't remember your present, whatever either of you owes.
fn guest_credit(item: Treasure, guest: Court) -> Int { gifts.credit_for(item.esteem(guest)) }

// What you can hope for from one court, and what it costs if that court is offended. There's no
// credit from a host that would refuse the present.
pub data Prospect { court: Court, advice: Advice, credit: Int?, cost: Int }

// The prospects are in the order of the celebration's `courts()`.
pub data Forecast { prospects: [Prospect; 3], is_fine_enough: Bool }

pub fn forecast(game: Game, celebration: Celebration, id: TreasureId) -> Forecast {
  (item, host) = (game.treasure(id), celebration.host)
  [first, second] = celebration.guests
  from_host = some(gifts.hoped_reception(game, id, host).credit) catch _ { none }
  Forecast {
    prospects: [
      prospect(game, item, host, from_host),
      prospect(game, item, first, guest_credit(item, first)),
      prospect(game, item, second, guest_credit(item, second)),
    ],
    is_fine_enough: item.esteem(host) >= toast_mark(game, celebration),
  }
}

fn prospect(game: Game, item: Treasure, court: Court, credit: Int?) -> Prospect {
  Prospect {
    court,
    advice: secretary.advice(item, court),
    credit,
    cost: gifts.offense_cost(game, court),
  }
}

// The celebration that you couldn't attend if you put this court in your debt now.
pub fn at_stake(game: Game, court: Court) -> Celebration? {
  invitation = try game.invitation()
  if invitation.host != court or game.attendance(invitation.month) is not none { return none }
  if game.month + court.delay > invitation.month { invitation } else { none }
}

// Whether you've shown the treasure to just the two guests and given it to the host, and no other
// treasure has changed.
pub spec fn is_recorded(
  earlier: Game,
  game: Game,
  celebration: Celebration,
  id: TreasureId,
) -> Bool {
  next = Stay { holder: :court(celebration.host), giver: Holder.you, since: earlier.month }
  earlier.is_yours(id)
    and game.treasure(id).history
      .adds_guests_and_stay(earlier.treasure(id).history, celebration.guests, next)
    and game.treasures.differs_only_in(earlier.treasures, id)
}

pub fn attend(edit game: Game, id: TreasureId) {
  celebration = game.celebration() else fail Refusal.no_celebration
  if game.attendance(game.month) is not none { fail Refusal.once_a_month }
  host = celebration.host

  // A present that's refused is turned away at the door, before anyone has seen it.
  _ = gifts.hoped_reception(game, id, host)
  is_fine_enough = game.treasure(id).esteem(host) >= toast_mark(game, celebration)

  first = show_to_guest(edit game, id, celebration.guests[0])
  second = show_to_guest(edit game, id, celebration.guests[1])
  is_a_guest_offended = first.mood == :offended or second.mood == :offended
  if is_a_guest_offended { game.treasures.trace(id) }

  // You're caught just once, and an offended host has counted that already.
  reception = gifts.give(edit game, id, host)
  if is_a_guest_offended and reception.mood != :offended { game.offenses += 1 }

  is_toast = is_fine_enough and not is_a_guest_offended and reception.mood != :offended
  if is_toast {
    game.relation(host).credit += toast_credit(celebration)
    game.purse += toast_crowns(celebration)
  }

  receptions = [reception, first, second]
  game.attendances.push(Attendance { month: game.month, present: id, receptions, is_toast })
}

fn show_to_guest(edit game: Game, id: TreasureId, guest: Court) -> Reception {
  reception = if game.treasure(id).history.is_remembered_by(guest) {
    Reception { mood: :offended, credit: -gifts.offense_cost(game, guest) }
  } else {
    Reception { mood: :pleased, credit: guest_credit(game.treasure(id), guest) }
  }

  game.relation(guest).credit += reception.credit
  game.treasures.show(id, guest)
  reception
}
