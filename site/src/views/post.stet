// The month's letters, and the gossip of the square.
import ../art/crest { Crest }
import ../art/treasure_art { TreasureArt }
import ../rules/courts { Court }
import ../rules/game { last_month, treaties_wanted }
import ../rules/news { News }
import ../rules/treasure { TreasureId, name_of }
import ../rumors
import ../state
import ../words { country }

pub view Post() {
  if state.game.month == 1 {
    <Instructions/>
    return
  }

  <h2>"The {words.month_name(state.game.month)} post"</h2>
  <Letters if_none="Nothing for you this month."/>
  <h3>"Heard in the square"</h3>
  <Rumors month={state.game.month}/>
  if state.game.month > 2 {
    <details>
      <summary>"Older gossip"</summary>
      for month in reverse 2..state.game.month {
        <h3>{words.date(month)}</h3>
        <Rumors month={month}/>
      }
    </details>
  }
}

pub view Letters(if_none: Str) {
  letters = state.game.latest_news().filter(news => not news.is_rumor())

  if letters.is_empty() { <p class="muted">{if_none}</p> }
  <ul class="letters">
    for i, news in letters key i { <li><Letter news={news}/></li> }
  </ul>
}

view Instructions() {
  <h2>"Your instructions"</h2>
  <blockquote>
    <p>"Ambassador,"</p>
    <p>
      "Little Pomfret needs " <b>"{treaties_wanted} treaties in {last_month} months"</b>
      ". There is no budget. I enclose three vases."
    </p>
    <p>
      "Happily, no court can bear to be outdone. Give one a present, and it will send back a finer. "
      "Give that to another, and so on until we are respected."
    </p>
    <p>"Only " <b>"never give a court anything that it has owned or seen"</b> "."</p>
    <footer><Crest holder={:you}/>"The Minister"</footer>
    <p>"P.S. One of the crates rattled."</p>
  </blockquote>
  <p class="note doubtful hint" role="status">
    match state.game.cupboard().size {
      0 => "Now press Next month until the answers come."
      1..=2 => "Find homes for the rest, and then press Next month."
      else => "Pick a vase from your cupboard, and then an embassy to give it to."
    }
  </p>
}

view Rumors(month: Int) {
  <ul class="rumors">
    for i, report in state.game.reports.filter(it => it.month == month and it.news.is_rumor())
        key i {
      <li>{rumors.wording(report.news)}</li>
    }
  </ul>
}

view Letter(news: News) {
  match news {
    :answered(court, yours, theirs) => {
      <Arrival id={theirs}>
        "{country(court)} answers your {name_of(yours)} with the " <b>{name_of(theirs)}</b> "."
      </Arrival>
    }
    :overture(court, theirs, due) => {
      <Arrival id={theirs}>
        "{country(court)} sends the " <b>{name_of(theirs)}</b>
        " unasked, and expects something finer by the end of {words.month_name(due)}."
      </Arrival>
    }
    :outdone(court, yours, credit) => {
      <Judgment court={court} credit={credit}>
        "{country(court)} can’t outdo your {name_of(yours)}, and admits it."
      </Judgment>
    }
    :neglected(court, theirs, credit) => {
      <Judgment court={court} credit={-credit}>
        "You never answered {country(court)} for the {name_of(theirs)}."
      </Judgment>
    }
    :income(crowns) => {
      <span class="mark"><Crest holder={:you}/></span>
      <p>"Your treaties pay " <b>{words.crowns(crowns)}</b> "."</p>
    }
    :signed_on_the_quay(court) => {
      <span class="mark"><Crest holder={:court(court)}/></span>
      <p>
        <b>"{country(court)}’s treaty"</b>
        " is signed on the quay, for {court.pride.treaty_price} credit."
      </p>
    }
    :invited(celebration) => {
      <span class="mark"><Crest holder={:court(celebration.host)}/></span>
      <p>
        "{country(celebration.host)} invites you to a " <b>{celebration.occasion.name}</b>
        " in {words.month_name(celebration.month)}, with {words.countries(celebration.guests)}. "
        "The standard is {celebration.standard}."
      </p>
    }
    :brought(guest, host, onlooker, present, esteem) => {
      <span class="mark"><TreasureArt item={state.game.treasure(present)}/></span>
      <p>
        "{country(guest)} brings the " <b>{name_of(present)}</b>
        " to {country(host)}, who values it at {esteem}. {country(onlooker)} looks on."
      </p>
    }
    :empty_handed(guest, host) => {
      <span class="mark"><Crest holder={:court(guest)}/></span>
      <p>"{country(guest)} comes to {country(host)} empty-handed."</p>
    }
    :parcel(_, _, _) | :dinner(_, _, _) => "{panic("a rumor isn't a letter")}"
  }
}

view Arrival(id: TreasureId, children: view()) {
  item = state.game.treasure(id)

  // The ending has no desk to examine it on.
  if state.game.is_over() {
    <span class="mark"><TreasureArt item={item}/></span>
  } else {
    <button
      type="button"
      class="plain mark"
      aria-label="Examine the {item.name()}"
      disabled={not state.game.is_yours(id)}
      on.click={state.toggle_pick(id)}
    >
      <TreasureArt item={item}/>
    </button>
  }
  <p>
    children()
    if item.history.stays.any(stay => stay.holder == :you and stay.since < state.game.month) {
      <i>" It has been yours before. You say nothing."</i>
    }
  </p>
}

view Judgment(court: Court, credit: Int, children: view()) {
  <span class="mark"><Crest holder={:court(court)}/></span>
  <p>children() <b>" {words.signed(credit)} credit."</b></p>
}
