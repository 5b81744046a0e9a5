import widgets/tooltips
import ./ui/editor { Editor }
import ./ui/line_card { LineCard }
import ./ui/spot_list { SpotList }

view Page() {
  <div class="app">
    <aside class="lists" aria-label="Cast and trouble spots"><SpotList/></aside>
    <main><Editor/></main>
    <aside class="details" aria-label="Details"><LineCard/></aside>
    <tooltips.Tooltips/>
  </div>
}
