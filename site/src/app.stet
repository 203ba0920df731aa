import widgets/dialog
import widgets/tooltips
import ./state
import ./views/audience { Audience }
import ./views/cupboard { Cupboard }
import ./views/dinner { Dinner }
import ./views/dossier { Dossier }
import ./views/magpie { Magpie }
import ./views/masthead { Masthead }
import ./views/post { Post }
import ./views/square { Square }

view Page() {
  <div class="page light">
    <Masthead/>
    <main>
      <Cupboard/>
      <aside aria-label="Your desk">
        if state.picked is some(item) { <Dossier item={item}/> } else { <Post/> }
      </aside>
      <Square/>
    </main>
    if state.room is some(place) {
      match place {
        :audience(court) => <Audience court={court}/>
        :dinner => <Dinner/>
        :shop => <Magpie/>
      }
    }
    <dialog.ConfirmDialog/>
    <tooltips.Tooltips/>
  </div>
}
