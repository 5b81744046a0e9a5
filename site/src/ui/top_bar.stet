// The manuscript's title, and what can be done with it as a whole.
import icons { Icon }
import uploads
import widgets/dialog
import widgets/menus
import ../commands
import ../desk
import ../revisions
import ../shelf
import ../story/cast { Character }
import ../story/manuscript { Manuscript }
import ../transfers

pub view TopBar() {
  <header class="top-bar">
    <h1>
      <span class="tint-rose">"“Who is"</span>" "
      <span class="tint-sky">"speaking"</span>" "
      <span class="tint-amber">"here?”"</span>
    </h1>
    <input
      class="title"
      key={shelf.open_key}
      aria-label="Title"
      placeholder="Untitled"
      autocomplete="off"
      value={desk.manuscript.title}
      on.input={desk.retitle(value)}
    />
    if shelf.is_failing { <span class="badge danger">"Not saved"</span> }
    <QuietSwitch/>
    <button
      class="ghost icon"
      aria-label="Undo"
      data-tip="Undo"
      disabled={not revisions.can_undo}
      on.click={commands.run(:undo)}
    >
      <Icon name={icons.undo_2}/>
    </button>
    <button
      class="ghost icon"
      aria-label="Redo"
      data-tip="Redo"
      disabled={not revisions.can_redo}
      on.click={commands.run(:redo)}
    >
      <Icon name={icons.redo_2}/>
    </button>
    <uploads.FileButton
      class="ghost icon"
      aria-label="Open a file"
      data-tip="Open a text file or a backup"
      accept=".txt,.md,.json,text/plain"
      on.files={transfers.open(value)}
    >
      <Icon name={icons.folder_open}/>
    </uploads.FileButton>
    <ShelfMenu/>
  </header>
}

// A click leaves the focus where it is, so that she can go on typing. The browser would move it to
// the switch for a click on the label, so the label handles its own.
view QuietSwitch() {
  // allow(a11y): the keyboard reaches the switch inside.
  <label
    class="quiet"
    data-tip="Hides the flags while you draft"
    on.mousedown={event.prevent_default()}
    on.click.prevent={desk.set_quiet(not desk.is_quiet)}
  >
    <input
      type="checkbox"
      role="switch"
      checked={desk.is_quiet}
      on.click={event.stop_propagation()}
      on.change={desk.set_quiet(checked)}
    />
    "Quiet"
  </label>
}

view ShelfMenu() {
  <menus.Menu aria-label="Manuscripts">
    view label() {
      <Icon name={icons.library_big}/><span class="wide-only">"Manuscripts"</span>
    }
    for spine in shelf.spines {
      <menus.RadioItem checked={spine.id == shelf.open_key} on.click={shelf.open(spine.id)}>
        {spine.title}
      </menus.RadioItem>
    }
    <hr/>
    <menus.MenuItem on.click={begin([])}>"New manuscript"</menus.MenuItem>
    <menus.MenuItem on.click={begin(desk.cast)}>"New with the same cast"</menus.MenuItem>
    <hr/>
    <menus.MenuItem on.click={transfers.download_text()}>"Download the text"</menus.MenuItem>
    <menus.MenuItem on.click={transfers.download_backup()}>"Download a backup"</menus.MenuItem>
    <hr/>
    <menus.MenuItem on.click={discard()}>
      if shelf.is_sample { "Reset the sample" } else { "Delete this manuscript" }
    </menus.MenuItem>
  </menus.Menu>
}

fn begin(characters: [Character]) {
  shelf.add(Manuscript("", "", characters))
  Window.focus("manuscript")
}

action discard() {
  skip if running

  key = copy shelf.open_key
  verb = if shelf.is_sample { "Reset" } else { "Delete" }
  question = "{verb} “{desk.manuscript.shown_title()}”?"
  detail = "What you’ve written in it will be gone for good."
  if await dialog.confirm(question, detail: detail, accept: verb, is_destructive: true) {
    shelf.remove(key)
  }
}
