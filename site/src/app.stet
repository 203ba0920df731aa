import widgets/dialog
import widgets/tooltips
import ./state
import ./views/audience { Audience }
import ./views/cupboard { Cupboard }
import ./views/dinner { Dinner }
import ./views/dossier { Dossier }
import ./views/ending { Ending }
import ./views/magpie { Magpie }
import ./views/masthead { Masthead }
import ./views/post { Post }
import ./views/square { Square }

view Page() {
  <div class="page light">
    <Masthead/>
    if state.game.is_over() { <Ending game={state.game}/> } else { <Posting/> }
    if state.room is some(place) {
      match place {
        :audience(court) => <Audience court={court}/>
        :dinner => <Dinner/>
        :shop => <Magpie/>
      }
    }
    <dialog.ConfirmDialog/>
    <tooltips.Tooltips/>
  </div>
}

view Posting() {
  <main>
    <Cupboard/>
    <aside aria-label="Your desk">
      if state.picked is some(item) { <Dossier item={item}/> } else { <Post/> }
    </aside>
    <Square/>
  </main>
}
