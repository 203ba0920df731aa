import widgets/tooltips
import ./views/cupboard { Cupboard }
import ./views/square { Square }

view Page() {
  <div class="page light">
    <main><Square/><Cupboard/></main>
    <tooltips.Tooltips/>
  </div>
}
