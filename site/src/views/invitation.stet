// The card that stays in sight from a celebration's invitation until it's over.
import ../art/crest { Crest }
import ../state
import ../words

pub view Invitation() {
  celebration = state.game.invitation() else return

  <section id="invitation" aria-label="Your invitation">
    <Crest holder={:court(celebration.host)}/>
    <p>
      <b>"{words.title(celebration)}, {words.date(celebration.month)}"</b>
      <span>"Guests: {words.countries(celebration.guests)}"</span>
      <span>"Standard: {celebration.standard}"</span>
    </p>
  </section>
}
