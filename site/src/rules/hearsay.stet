// The gossip that's quoted beside the gaps in a history.
import ./news { Report, Subject }
import ./secretary { known_stays }
import ./treasure { Treasure }

// What the square has said about one entry. Reports are kept in the order that they were heard, so
// the parcel comes first, and then the dinners, oldest first.
pub fn lines(reports: [Report], item: Treasure, at: Int) -> List<Report> {
  require 0 <= at < item.history.stays.size

  shown = known_stays(item)
  has_unknown_end = shown[at].holder is none or (at > 0 and shown[at - 1].holder is none)
  has_unknown_guests = shown[at].guests.has(none)
  entry = Subject { id: item.id, at }
  reports.filter(report => match report.news {
    :parcel(_, _, _, subject) => subject == entry and has_unknown_end
    :dinner(_, _, _, subject) => subject == entry and has_unknown_guests
    else => false
  })
}
