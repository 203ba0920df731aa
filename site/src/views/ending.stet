// The end of the posting: the Minister's verdict, the envoys' farewell, and where the vases went.
import ../art/crest { Crest }
import ../art/envoy { Envoy }
import ../rules/calendar { Celebration }
import ../rules/courts { Court }
import ../rules/deal { your_vases }
import ../rules/game { Game, last_month }
import ../rules/secretary
import ../rules/treasure { name_of }
import ../rules/treaties
import ../state
import ../words
import ./fortune_chart { FortuneChart }
import ./history { History }
import ./portrait { Portrait }
import ./post { Letters }

table verdict(treaty_count: Int) -> (Str, Str) {
  0     => ("Recalled in disgrace", "Not one treaty. Come home, and bring the vases.")
  1..=2 => ("Recalled without comment", "I asked for five. A post is open at the Office of Drains.")
  3..=4 => ("Recalled with regret", "So nearly five! Your successor will be given four vases.")
  5..=6 => ("Knighted", "Pomfret is respected at last. Your medal is enclosed. It has had only two owners.")
  7     => ("Ennobled", "Seven treaties, and all for nothing! We are abolishing the other budgets too.")
  else  => ("Cast in bronze", "Every court has signed. Your statue is ordered, and we mean to give it to Aurelle.")
}

// The last bar is your final fortune, with any answers that reached you on the quay.
fn monthly_fortunes(game: Game) -> List<Int> {
  game.fortunes[..min(game.month, last_month) - 1] + [game.fortune()]
}

pub view Ending(game: Game) {
  (title, letter) = verdict(game.treaty_count())

  <main>
    <h2>{title}</h2>
    <p class="letter"><q>{letter}</q>" — The Minister"</p>
    <Farewell game={game}/>
    if game.has_sailed() {
      <section class="last-post">
        <h3>"The last post"</h3>
        <Letters if_none="Nothing came for you."/>
      </section>
    }
    <div class="accounts">
      <div class="stack">
        <dl class="stats">
          <div><dt>"Treaties"</dt><dd>"{game.treaty_count()}"</dd></div>
          <div><dt>"Final fortune"</dt><dd>{game.fortune().with_commas()}</dd></div>
          <div><dt>"Caught regifting"</dt><dd>"{game.offenses}"</dd></div>
        </dl>
        if game.awaited() > 0 {
          <p class="note awaited">
            "Of your final fortune, " <b>{game.awaited().with_commas()}</b>
            " is in presents still to be answered."
          </p>
        }
        <button type="button" class="primary" on.click={state.start_over()}>
          "Accept another posting"
        </button>
      </div>
      <FortuneChart fortunes={monthly_fortunes(game)}/>
    </div>
    <Celebrations game={game}/>
    <h3>"What became of the three vases"</h3>
    <div class="vases">
      for id in your_vases {
        <div class="stack">
          <Portrait item={game.treasure(id)}/>
          <History item={secretary.in_hindsight(game.treasure(id))}/>
        </div>
      }
    </div>
  </main>
}

view Celebrations(game: Game) {
  <h3>"The celebrations"</h3>
  <ul class="celebrations">
    for celebration in game.calendar.filter(it => it.month <= game.month) {
      <li>
        <Crest holder={:court(celebration.host)}/>
        <p>
          <b>"{words.title(celebration)}, {words.date(celebration.month)}. "</b>
          {how_it_went(game, celebration)}
        </p>
      </li>
    }
  </ul>
}

fn how_it_went(game: Game, celebration: Celebration) -> Text {
  attendance = game.attendance(celebration.month) else return "You stayed away."
  present = name_of(attendance.present)
  if attendance.is_toast { return "Your {present} made you the toast of the evening." }

  offended = attendance.receptions.offended()
  if offended.is_empty() {
    return "Your {present} pleased all three, but wasn’t the toast."
  }

  "Your {present} offended {words.countries(offended)}."
}

view Farewell(game: Game) {
  <ul class="farewell">
    for court in Court.all {
      relation = game.relation(court)
      bow = if relation.has_treaty {
        treaties.deepest_bow
      } else {
        treaties.bow(court, relation.credit)
      }
      <li>
        <svg viewBox="-82 -132 122 134" role="img" aria-label={words.bow_name(bow)}>
          <Envoy court={court} bow={bow}/>
        </svg>
        <b>{words.country(court)}</b>
        <small>
          if relation.has_treaty {
            "signed"
          } else {
            "{relation.credit}/{court.pride.treaty_price}"
          }
        </small>
      </li>
    }
  </ul>
}
