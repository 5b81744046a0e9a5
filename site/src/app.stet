import site
import uploads
import widgets/dialog
import widgets/toasts
import widgets/tooltips
import ./commands
import ./focus
import ./shelf
import ./transfers
import ./ui/cast_list { CastList }
import ./ui/editor { Editor }
import ./ui/guide { Legend }
import ./ui/line_card { LineCard }
import ./ui/spot_list { SpotList }
import ./ui/thread_strip { ThreadStrip }
import ./ui/top_bar { TopBar }
import ./ui/voice_card { VoiceCard }

const config = site.Config { base: "./", render: :in_browser }

view Page() {
  <div class="app" on.keydown={if not event.in_text_field { commands.press(event) }}>
    // Nothing can be typed until the shelf has been read, or it could replace what's saved.
    if not shelf.is_loading {
      <TopBar/>
      <Workspace key={shelf.open_key}/>
    }
    <dialog.ConfirmDialog/>
    <toasts.ToastList/>
    <tooltips.Tooltips/>
  </div>
}

view Workspace() {
  <aside class="lists" aria-label="Cast and trouble spots"><CastList/><SpotList/></aside>
  <main>
    <uploads.DropZone class="desk" on.files={transfers.open(value)}><Editor/></uploads.DropZone>
    if focus.scene is some(scene) { <ThreadStrip scene={scene}/> }
  </main>
  <aside class="details" aria-label="Details">
    if focus.character is some(character) {
      <VoiceCard key={character.id} character={character}/>
    } else {
      <LineCard/>
    }
    <Legend/>
  </aside>
}
