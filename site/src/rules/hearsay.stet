// The gossip that's quoted beside the gaps in a history.
import ./game { Game }
import ./gossip
import ./news { News, Report, Subject }
import ./secretary { known_stays }
import ./treasure { Treasure, TreasureId }

// What the square has said about one entry. Reports are kept in the order that they were heard, so
// the parcel comes first, and then the dinners, oldest first.
pub fn lines(reports: [Report], item: Treasure, at: Int) -> List<Report> {
  require 0 <= at < item.history.stays.size

  // Nothing is quoted but what was heard in the square, with the month in which it was.
  claim every line in result { reports.has(line) and line.news.is_rumor() }

  // It's just the gossip about this entry's gaps, and tracing leaves none.
  claim result == reports.filter(report => is_about_a_gap(report.news, item, at))
  claim if at < item.traced { result.is_empty() }

  shown = known_stays(item)
  has_unknown_end = shown[at].holder is none or (at > 0 and shown[at - 1].holder is none)
  has_unknown_guests = shown[at].guests.has(none)
  entry = Subject { id: item.id, at }
  reports.filter(report => match report.news {
    :parcel(_, _, _, subject) => subject == entry and has_unknown_end
    :dinner(_, _, _, subject) => subject == entry and has_unknown_guests
    else => false
  })
}

spec fn is_about_a_gap(news: News, item: Treasure, at: Int) -> Bool {
  shown = known_stays(item)
  match news {
    :parcel(_, _, _, subject) => {
      subject.id == item.id
        and subject.at == at
        and any i, stay in shown { (i == at or i == at - 1) and stay.holder is none }
    }
    :dinner(_, _, _, subject) => subject.id == item.id
      and subject.at == at
      and any guest in shown[at].guests { guest is none }
    else => false
  }
}

// A line never blames a court for another treasure's parcel or dinner, however alike they sound.
// Every game that's replayed meets the first condition.
pub proof fn no_line_misleads(game: Game, id: TreasureId, at: Int) {
  require gossip.rumors_are_true(game)
  require 0 <= at < game.treasure(id).history.stays.size

  claim every line in lines(game.reports, game.treasure(id), at) {
    gossip.is_true_of(line.news, line.month, id, game.treasure(id).history.stays[at])
  }
}
