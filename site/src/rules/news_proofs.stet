// What it means for the news to account for the histories. All of this is only for proofs.
import ./collection { Collection }
import ./courts { Court, Holder }
import ./game { Game }
import ./news { News, Report }
import ./provenance { Stay }
import ./treasure { TreasureId, form_of, material_of }

// A letter names what comes to you or is given in public, and a rumor hints at all the rest.
pub spec fn tells_of_handover(reports: [Report], month: Int, id: TreasureId, stay: Stay) -> Bool {
  (giver, holder) = (stay.giver, stay.holder)
  any report in reports {
    report.month == month and stay.onlooker == onlooker_in(report.news) and match report.news {
      :brought(guest, host, _, present, _) =>
        giver == some(Holder.court(guest)) and holder == :court(host) and present == id
      :answered(court, _, theirs) =>
        giver == some(Holder.court(court)) and holder == :you and theirs == id
      :overture(court, theirs, _) =>
        giver == some(Holder.court(court)) and holder == :you and theirs == id
      :parcel(_, _, _) => is_true_of(report.news, month, id, stay)
      else => false
    }
  }
}

spec fn onlooker_in(news: News) -> Court? {
  if news is :brought(_, _, onlooker, _, _) { some(onlooker) } else { none }
}

pub spec fn tells_of_guest(
  reports: [Report],
  month: Int,
  id: TreasureId,
  stay: Stay,
  guest: Court,
) -> Bool {
  any report in reports {
    report.month == month and match report.news {
      :dinner(_, guests, _) => guests.has(guest) and is_true_of(report.news, month, id, stay)
      :brought(giver, _, onlooker, present, _) =>
        stay.holder == :court(giver) and onlooker == guest and present == id
      else => false
    }
  }
}

// Whether every stay that's new is dated this month, and is in this month's news.
pub spec fn new_stays_are_told(earlier: Game, game: Game) -> Bool {
  every id: TreasureId {
    every at, stay in game.treasure(id).history.stays {
      at < earlier.treasure(id).history.stays.size
        or (stay.since == game.month and tells_of_handover(game.reports, game.month, id, stay))
    }
  }
}

// Whether every guest that's new came to a stay that lasted into this month, and is in its news.
pub spec fn new_guests_are_told(earlier: Game, game: Game) -> Bool {
  every id: TreasureId {
    every at, stay in game.treasure(id).history.stays {
      every guest: Court {
        not stay.guests.has(guest)
          or (at < earlier.treasure(id).history.stays.size
            and earlier.treasure(id).history.stays[at].guests.has(guest))
          or (lasts_into(game.month, game.treasure(id).history.stays, at)
            and tells_of_guest(game.reports, game.month, id, stay, guest))
      }
    }
  }
}

pub spec fn lasts_into(month: Int, stays: [Stay], at: Int) -> Bool {
  at == stays.size - 1 or month <= stays[at + 1].since
}

spec fn changed_hands(
  treasures: Collection,
  id: TreasureId,
  from: Holder,
  to: Holder,
  month: Int,
) -> Bool {
  any stay in treasures.get(id).history.stays {
    stay.giver == some(from) and stay.holder == to and stay.since == month
  }
}

// Whether a rumor is true of this stay of this treasure, and has the right hint.
pub spec fn is_true_of(news: News, month: Int, id: TreasureId, stay: Stay) -> Bool {
  match news {
    :parcel(from, to, form) =>
      form == form_of(id) and stay.giver == some(from) and stay.holder == to and stay.since == month
    :dinner(host, guests, material) => {
      material == material_of(id)
        and stay.holder == :court(host)
        and guests.size == 2
        and guests[0] != guests[1]
        and every guest in guests { stay.guests.has(guest) }
    }
    else => false
  }
}

spec fn is_borne_out(treasures: Collection, news: News, month: Int) -> Bool {
  match news {
    :answered(court, _, theirs) => changed_hands(treasures, theirs, :court(court), :you, month)
    :overture(court, theirs, _) => changed_hands(treasures, theirs, :court(court), :you, month)
    :parcel(_, _, _) | :dinner(_, _, _) => any id: TreasureId {
      any stay in treasures.get(id).history.stays { is_true_of(news, month, id, stay) }
    }
    :brought(guest, host, onlooker, id, _) => any stay in treasures.get(id).history.stays {
      stay.giver == some(Holder.court(guest))
        and stay.holder == :court(host)
        and stay.since == month
        and stay.onlooker == onlooker
    }
    :empty_handed(_, _) => true
    :outdone(_, _, _) | :neglected(_, _, _) | :income(_) | :signed_on_the_quay(_) | :invited(_) =>
      true
  }
}

// Whether every report that's new is dated this month, and has a history to bear it out.
pub spec fn new_reports_are_true(earlier: Game, game: Game) -> Bool {
  every at, report in game.reports {
    at < earlier.reports.size
      or (report.month == game.month and is_borne_out(game.treasures, report.news, game.month))
  }
}

// Whether every rumor since you came is true of some treasure's stay. `matches_histories` says that
// of one month's new rumors, on the day they're heard. This adds that the old ones, which are still
// quoted beside the gaps, stay true whatever moves follow.
pub spec fn rumors_are_true(game: Game) -> Bool {
  every report in game.reports {
    not report.news.is_rumor() or is_borne_out(game.treasures, report.news, report.month)
  }
}

proof fn rumors_stay_true(earlier: Game, game: Game) {
  about rumors_are_true(earlier), rumors_are_true(game)
  claim if rumors_are_true(earlier)
      and game.treasures.continues(earlier.treasures)
      and earlier.reports.is_prefix_of(game.reports)
      and new_reports_are_true(earlier, game) {
    rumors_are_true(game)
  }
}

// Whether the news and the histories agree on all that has happened since the earlier game.
pub spec fn matches_histories(earlier: Game, game: Game) -> Bool {
  earlier.reports.is_prefix_of(game.reports)
    and game.treasures.continues(earlier.treasures)
    and new_stays_are_told(earlier, game)
    and new_guests_are_told(earlier, game)
    and new_reports_are_true(earlier, game)
}

// The same within one month, where it holds of several steps if it holds of each.
pub spec fn all_is_told(earlier: Game, game: Game) -> Bool {
  game.month == earlier.month and matches_histories(earlier, game)
}

pub proof fn telling_adds_up(first: Game, second: Game, third: Game) {
  about all_is_told(first, second), all_is_told(second, third)
  claim if all_is_told(first, second) and all_is_told(second, third) { all_is_told(first, third) }
}

pub proof fn dinner_is_told(
  earlier: Game,
  game: Game,
  id: TreasureId,
  host: Court,
  guests: List<Court>,
) {
  require game.month == earlier.month and earlier.treasure(id).holder() == :court(host)
  require guests.size == 2 and guests[0] != guests[1]
  require game.treasures.differs_only_in(earlier.treasures, id)
  require game.treasure(id).history.adds_guests(earlier.treasure(id).history, guests)
  require game.reports
    == earlier.reports
      + [Report { month: game.month, news: :dinner(host, guests, material_of(id)) }]
  claim all_is_told(earlier, game)
}
