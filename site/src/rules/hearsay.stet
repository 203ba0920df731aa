// The gossip that's quoted beside the gaps in a history.
import ./courts { Holder }
import ./news_proofs
import ./kinds { Form, Material }
import ./news { News, Report }
import ./secretary { KnownStay, known_stays }
import ./treasure { Treasure, form_of, material_of }

// Every rumor whose words fit one entry, as you're shown it. The parcels come first, and then the
// dinners, each in the order heard.
pub fn lines(reports: [Report], item: Treasure, at: Int) -> List<Report> {
  require 0 <= at < item.history.stays.size

  // Nothing is quoted but what was heard in the square, with the month in which it was.
  claim every line in result { reports.has(line) and line.news.is_rumor() }

  // Only a gap has lines, so tracing leaves none.
  claim every line in result { could_fill_a_gap(line.news, known_stays(item), at) }
  claim if at < item.traced { result.is_empty() }

  shown = known_stays(item)
  parcels = reports.filter(report => is_fitting_parcel(report, form_of(item.id), shown, at))
  dinners = reports.filter(report => is_fitting_dinner(report, material_of(item.id), shown, at))
  parcels + dinners
}

fn is_fitting_parcel(report: Report, form: Form, shown: [KnownStay], at: Int) -> Bool {
  :parcel(from, to, hint) = report.news else return false
  if at == 0 { return false }
  (before, entry) = (shown[at - 1], shown[at])
  (before.holder is none or entry.holder is none)
    and hint == form
    and report.month == entry.since
    and may_be(before, from)
    and may_be(entry, to)
}

fn is_fitting_dinner(report: Report, material: Material, shown: [KnownStay], at: Int) -> Bool {
  :dinner(host, guests, hint) = report.news else return false
  entry = shown[at]
  entry.guests.has(none)
    and hint == material
    and entry.since <= report.month
    and (at == shown.size - 1 or report.month <= shown[at + 1].since)
    and may_be(entry, :court(host))
    and guests.count(guest => not entry.guests.has(some(guest)))
      <= entry.guests.count(guest => guest is none)
}

// An unknown court may be any court, but not the dealer.
fn may_be(entry: KnownStay, holder: Holder) -> Bool {
  if entry.holder is some(named) { named == holder } else { holder is :court(_) }
}

spec fn could_fill_a_gap(news: News, shown: [KnownStay], at: Int) -> Bool {
  match news {
    :parcel(_, _, _) => any i, stay in shown { (i == at or i == at - 1) and stay.holder is none }
    :dinner(_, _, _) => any guest in shown[at].guests { guest is none }
    else => false
  }
}

// Whatever else is quoted, a rumor that's true of a gap is, if it was heard during that stay.
pub proof fn true_rumors_are_quoted(reports: [Report], rumor: Report, item: Treasure, at: Int) {
  spec stays = item.history.stays

  require 0 <= at < stays.size and reports.has(rumor)
  require news_proofs.is_true_of(rumor.news, rumor.month, item.id, stays[at])
  require stays[at].since <= rumor.month
  require rumor.news is :parcel(_, _, _) or news_proofs.lasts_into(rumor.month, stays, at)
  require could_fill_a_gap(rumor.news, known_stays(item), at)

  claim lines(reports, item, at).has(rumor)
}
