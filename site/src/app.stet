import browser
import widgets/dialog
import widgets/tooltips
import ./state
import ./views/audience { Audience }
import ./views/cupboard { Cupboard }
import ./views/dinner { Dinner }
import ./views/dossier { Dossier }
import ./views/ending { Ending }
import ./views/help { Help }
import ./views/invitation { Invitation }
import ./views/magpie { Magpie }
import ./views/masthead { Masthead }
import ./views/party { Party }
import ./views/post { Post }
import ./views/register { Register }
import ./views/square { Square }

// No question outlasts the game that it was asked about.
claim never uses dialog.confirm except [state.confirm]

// Nothing is saved over a game that this tab hasn't shown.
claim never uses Storage.set except [state.save]

// After an eighth treaty, the ending stays behind that audience until you leave it.
live is_ending_open = state.game.is_over() and state.room is not some(:audience(_))

// A new game, a new month and the ending open at the top, whichever control or tab brings them.
task open_at_the_top {
  restart on state.game.seed, state.game.month, @is_ending_open

  // A reload can bring a new game too, and the browser would scroll it to where the old one was.
  window.history.scroll_restoration = :manual
  await next_draw()
  for id in ["html", "desk"] { Window.scroll(id, 0, 0) }
}

view Page() {
  <div class="page light">
    <Masthead/>
    if state.have_rules_changed {
      <p role="alert" class="note bad">
        "The rules have changed since your game was saved, so this is a new one."
      </p>
    } else if state.is_save_unreadable {
      <p role="alert" class="note bad">"Your saved game couldn’t be read, so this is a new one."</p>
    }
    if state.game.is_over() { <Ending game={state.game}/> } else { <Posting/> }
    <Footer/>
    if state.room is some(place) {
      match place {
        :audience(court) => <Audience court={court}/>
        :party => if state.game.celebration() is some(celebration) {
          <Party celebration={celebration}/>
        }
        :dinner => <Dinner/>
        :shop => <Magpie/>
        :register => <Register/>
        :help => <Help/>
      }
    }
    <dialog.ConfirmDialog/>
    <tooltips.Tooltips/>
  </div>
}

view Posting() {
  <main>
    <Cupboard/>
    <div class="desk">
      <Invitation/>
      <aside id="desk" aria-label="Your desk">
        if state.picked is some(item) { <Dossier item={item}/> } else { <Post/> }
      </aside>
    </div>
    <Square/>
  </main>
}

view Footer() {
  <footer>
    <button type="button" class="ghost" on.click={state.enter(:help)}>"How to play"</button>
    <button type="button" class="ghost" on.click={state.enter(:register)}>"Gift register"</button>
    <button type="button" class="ghost" on.click={await resign()}>"Start over"</button>
  </footer>
}

fn resign() {
  detail = "This game will be lost, and the treasures dealt afresh."
  if await state.confirm(
    "Resign your post?",
    detail,
    accept: "Resign",
    decline: "Stay on",
    is_destructive: true,
  ) {
    state.start_over()
  }
}
