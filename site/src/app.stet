import widgets/toasts
import widgets/tooltips
import ./focus
import ./ui/cast_list { CastList }
import ./ui/editor { Editor }
import ./ui/line_card { LineCard }
import ./ui/spot_list { SpotList }
import ./ui/voice_card { VoiceCard }

view Page() {
  <div class="app">
    <aside class="lists" aria-label="Cast and trouble spots"><CastList/><SpotList/></aside>
    <main><Editor/></main>
    <aside class="details" aria-label="Details">
      if focus.character is some(character) {
        <VoiceCard key={character.id} character={character}/>
      } else {
        <LineCard/>
      }
    </aside>
    <toasts.ToastList/>
    <tooltips.Tooltips/>
  </div>
}
