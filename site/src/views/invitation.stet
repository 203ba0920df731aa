// The card that stays in sight from a celebration's invitation until it's over.
import ../state
import ../words

pub view Invitation() {
  celebration = state.game.invitation() else return

  <section id="invitation" aria-label="Your invitation">
    <p class="title">"{words.title(celebration)}, {words.date(celebration.month)}"</p>
    <p>"Guests: {words.countries(celebration.guests)}"</p>
    <p>"Standard: {celebration.standard}"</p>
    if celebration.month == state.game.month {
      <button type="button" class="small" on.click={state.enter(:party)}>
        if state.game.attendance(celebration.month) is none { "Attend" } else { "Look back" }
      </button>
    }
  </section>
}
