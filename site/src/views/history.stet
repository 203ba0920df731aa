// A treasure's history, as far as you know it.
import ../art/crest { Crest }
import ../rules/hearsay
import ../rules/secretary { KnownStay }
import ../rules/treasure { Treasure }
import ../rumors
import ../state
import ../words

pub view History(item: Treasure) {
  <ol class="history" aria-label="History of the {item.name()}">
    for i, stay in secretary.known_stays(item) key i {
      <li>
        if stay.holder is some(holder) {
          <Crest holder={holder}/>
          <b>{words.holder_name(holder)}</b>
        } else {
          <span class="unknown" aria-hidden="true">"?"</span>
          <b class="gap">"An unknown court"</b>
        }
        <small>
          {if stay.since == 0 { "before you came" } else { words.date(stay.since) }}
        </small>
        <Guests stay={stay}/>
        for line, report in hearsay.lines(state.game.reports, item, i) key line {
          <blockquote>"{words.date(report.month)}: " {rumors.wording(report.news)}</blockquote>
        }
      </li>
    }
  </ol>
}

view Guests(stay: KnownStay) {
  named = stay.guests.filter_map(guest => guest)
  unknown = stay.guests.size - named.size

  if unknown > 0 {
    <p class="gap">"Shown to {unknown.with_noun("unknown guest", "unknown guests")}"</p>
  }
  if not named.is_empty() { <p>"Shown to {words.countries(named)}"</p> }
}

pub view Inquiry(item: Treasure) {
  if not secretary.has_gaps(item) { return }

  <button
    type="button"
    aria-disabled={state.game.has_inquired}
    data-tip="Your secretary traces one treasure a month, for nothing"
    on.click={state.play(:inquire(item.id))}
  >
    if state.game.has_inquired { "Secretary busy until next month" } else { "Have it traced" }
  </button>
}
