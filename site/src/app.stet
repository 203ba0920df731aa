import widgets/tooltips
import ./state
import ./views/audience { Audience }
import ./views/cupboard { Cupboard }
import ./views/square { Square }

view Page() {
  <div class="page light">
    <main><Square/><Cupboard/></main>
    if state.room is some(place) {
      match place {
        :audience(court) => <Audience court={court}/>
      }
    }
    <tooltips.Tooltips/>
  </div>
}
