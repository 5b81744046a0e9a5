// The sheet and its panels. They stand on both sides of it, or share a drawer on a small screen.
import uploads
import widgets/tabs
import ../desk
import ../focus { Pane }
import ../transfers
import ./cast_list { CastList }
import ./company_card { CompanyCard }
import ./editor { Editor }
import ./guide { Legend }
import ./line_card { LineCard }
import ./spot_list { SpotList }
import ./thread_strip { ThreadStrip }
import ./voice_card { VoiceCard }

const wide_screen = "(min-width: 66rem)"

var is_wide = Window.matches_media(wide_screen)

task watch_width {
  loop {
    await Window.wait_for(["resize"])
    @is_wide = Window.matches_media(wide_screen)
  }
}

pub view Workspace() {
  <div class="workspace" class.three-columns={@is_wide}>
    if @is_wide {
      <aside aria-label="Cast and trouble spots"><CastList/><SpotList/></aside>
    }
    <main>
      <uploads.DropZone class="desk" on.files={transfers.open(value)}><Editor/></uploads.DropZone>
      if @is_wide { <Strip/> }
    </main>
    if @is_wide { <aside aria-label="Details"><Details/></aside> } else { <Drawer/> }
  </div>
}

view Drawer() {
  <section class="drawer" aria-label="Panels">
    <tabs.Tabs
      id="panes"
      aria-label="Panels"
      items={Pane.all}
      selected={focus.pane}
      on.select={focus.show_pane(value)}
    >
      view label(pane) {
        match pane {
          :details => if focus.character is none { "Line" } else { "Voice" }
          :spots => if desk.is_quiet { "Spots" } else { "Spots ({desk.spots.size})" }
          :cast => "Cast"
        }
      }
    </tabs.Tabs>
    <tabs.Panel id="panes" class="pane" key={focus.pane}>
      match focus.pane {
        :details => <Details/>
        :spots => { <Strip/><SpotList/> }
        :cast => <CastList/>
      }
    </tabs.Panel>
  </section>
}

view Details() {
  if focus.character is some(character) {
    <VoiceCard key={character.id} character={character}/>
  } else {
    <LineCard/>
    <CompanyCard/>
  }
  <Legend/>
}

view Strip() {
  if focus.scene is some(scene) { <ThreadStrip scene={scene}/> }
}
