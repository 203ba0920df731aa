import widgets/tooltips
import ./views/cupboard { Cupboard }

view Page() {
  <div class="page light">
    <main><Cupboard/></main>
    <tooltips.Tooltips/>
  </div>
}
