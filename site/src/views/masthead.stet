// The title, the figures that you play by, and the button that turns the month.
import ../rules/courts { Court }
import ../rules/debts
import ../rules/game { Game, last_month, treaties_wanted }
import ../state
import ../words

pub view Masthead() {
  <header>
    <h1>"The Ambassador’s Cupboard"</h1>
    <dl>
      <div tabindex="0" data-tip="Crowns to spend on repairs, engraving and dinners">
        <dt>"Purse"</dt><dd id="purse">{state.game.purse.with_commas()}</dd>
      </div>
      <div
        tabindex="0"
        data-tip="Your purse, your cupboard, and your presents that await an answer"
      >
        <dt>"Fortune"</dt><dd id="fortune">{state.game.fortune().with_commas()}</dd>
      </div>
      <div
        tabindex="0"
        data-tip="The Minister wants {treaties_wanted}, and there are {Court.all.size} to be had"
      >
        <dt>"Treaties"</dt>
        <dd id="treaties">"{state.game.treaty_count()} of {treaty_goal(state.game)}"</dd>
      </div>
    </dl>
    if not state.game.is_over() { <Calendar/> }
  </header>
}

fn treaty_goal(game: Game) -> Int {
  if game.treaty_count() > treaties_wanted { Court.all.size } else { treaties_wanted }
}

view Calendar() {
  <div class="calendar">
    <p role="status">
      <small>"Month {state.game.month} of {last_month}"</small>
      <b id="date">{words.date(state.game.month)}</b>
    </p>
    <button type="button" on.click={end_month()}>
      if state.game.month == last_month { "Sail home" } else { "Next month" }
    </button>
  </div>
}

action end_month() {
  skip if running

  losses = losses_at_month_end(state.game)
  if not losses.is_empty() {
    detail = losses.join(" ")
    is_sure =
      await state.confirm("Let the month end?", detail, accept: "Let it end", decline: "Not yet")
    if not is_sure { return }
  }

  state.end_month()

  // The pause keeps a double click from spending two months.
  await sleep(400ms)
}

fn losses_at_month_end(game: Game) -> List<Text> {
  var losses = List<Text>()
  for court in Court.all {
    if game.relation(court).exchange is :you_owe(debt) and debt.due == game.month {
      cost = debts.neglect_cost(court, debt)
      losses.push("You haven’t answered {words.country(court)}, which will cost {cost} credit.")
    }
  }

  losses
}
