import site
import widgets/dialog
import widgets/toasts
import widgets/tooltips
import ./commands
import ./shelf
import ./ui/top_bar { TopBar }
import ./ui/workspace { Workspace }

const config = site.Config { base: "./", render: :in_browser }

view Page() {
  <div class="app" on.keydown={if not event.in_text_field { commands.press(event) }}>
    // Nothing can be typed until the shelf has been read, or it could replace what's saved.
    if not shelf.is_loading {
      <TopBar/>
      <Workspace key={shelf.open_key}/>
    }
    <dialog.ConfirmDialog/>
    <toasts.ToastList/>
    <tooltips.Tooltips/>
  </div>
}
