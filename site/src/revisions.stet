// Every change to the open manuscript goes through here, so that it can be undone. The browser's
// own undo would miss the cast, the declarations and the tags that the page writes.
import extra/undo { History }
import ./shelf
import ./story/manuscript { Manuscript }

const most_steps = 200

var history = History<Manuscript>.new(max_steps: most_steps)

// What the history leads up to. Once another manuscript is open, or another tab has changed this
// one, the history no longer applies, and using it would erase someone's work.
var latest: (Text, Manuscript)? = none
live applies = @latest is some((key, kept)) and key == shelf.open_key and kept == shelf.manuscript

pub live can_undo = @applies and @history.can_undo()
pub live can_redo = @applies and @history.can_redo()

// With `joins_last`, this change and the one before are undone together.
pub fn change(make: fn(edit Manuscript), joins_last: Bool = false) {
  var changed = copy shelf.manuscript
  make(edit changed)
  if changed == shelf.manuscript { return }

  if not @applies { @history.clear() }
  if not joins_last or not @can_undo or @can_redo { @history.record(shelf.manuscript) }
  keep(changed)
}

pub fn undo() {
  var earlier = copy shelf.manuscript
  if @applies and @history.undo(edit earlier) { keep(earlier) }
}

pub fn redo() {
  var later = copy shelf.manuscript
  if @applies and @history.redo(edit later) { keep(later) }
}

fn keep(changed: Manuscript) {
  shelf.save(changed)
  @latest = (shelf.open_key, changed)
}
