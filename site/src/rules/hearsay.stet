// The gossip that's quoted beside the gaps in a history.
import ./courts { Holder }
import ./kinds { Form, Material }
import ./news { Report }
import ./secretary { KnownStay, known_stays }
import ./treasure { Treasure, form_of, material_of }

// Every rumor whose words fit one entry, as you're shown it. The parcels come first, and then the
// dinners, each in the order heard.
pub fn lines(reports: [Report], item: Treasure, at: Int) -> List<Report> {
  require 0 <= at < item.history.stays.size

  // Nothing is quoted but what was heard in the square, with the month in which it was.
  claim every line in result { reports.has(line) and line.news.is_rumor() }

  // Only a gap has lines, so tracing leaves none.
  claim if at < item.traced { result.is_empty() }

  shown = known_stays(item)
  parcels = reports.filter(report => is_fitting_parcel(report, form_of(item.id), shown, at))
  dinners = reports.filter(report => is_fitting_dinner(report, material_of(item.id), shown, at))
  parcels + dinners
}

fn is_fitting_parcel(report: Report, form: Form, shown: [KnownStay], at: Int) -> Bool {
  :parcel(from, to, hint) = report.news else return false
  if at == 0 { return false }
  (before, entry) = (shown[at - 1], shown[at])
  (before.holder is none or entry.holder is none)
    and hint == form
    and report.month == entry.since
    and may_be(before, from)
    and may_be(entry, to)
}

fn is_fitting_dinner(report: Report, material: Material, shown: [KnownStay], at: Int) -> Bool {
  :dinner(host, guests, hint) = report.news else return false
  entry = shown[at]
  entry.guests.has(none)
    and hint == material
    and entry.since <= report.month
    and (at == shown.size - 1 or report.month <= shown[at + 1].since)
    and may_be(entry, :court(host))
    and guests.count(guest => not entry.guests.has(some(guest)))
      <= entry.guests.count(guest => guest is none)
}

// An unknown court may be any court, but not the dealer.
fn may_be(entry: KnownStay, holder: Holder) -> Bool {
  if entry.holder is some(named) { named == holder } else { holder is :court(_) }
}
