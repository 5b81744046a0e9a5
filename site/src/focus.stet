// What the novelist is looking at.
import ./desk
import ./notes/review { Note }
import ./shelf
import ./story/cast { CharacterId }

// A small screen has room for one of these at a time.
pub type Pane = details | spots | cast

pub var pane = Pane.details
var caret: Int? = none
var selected: CharacterId? = none

pub live character = desk.character(@selected)

// Until she has put the caret anywhere, the first trouble spot stands in.
pub live number: Int? = match @caret {
  some(at) => desk.reading.line_near(at)
  none => desk.spots.first()?.number
}

pub live note: Note? = if @number is some(at) { desk.notes.get(at) } else { none }

pub live place: Int = @note?.line.span.start else (@caret else 0)
pub live scene: Int? = desk.reading.scene_near(@place)

task start_over {
  restart on shelf.open_key

  (@caret, @selected) = (none, none)
  @pane = if desk.cast.is_empty() { :cast } else { :details }
}

pub fn move_caret(at: Int) { @caret = at }

// Moves the field's own caret, so that she can go on typing there.
pub fn write_at(at: Int) {
  @caret = at
  Window.place_caret("manuscript", desk.text[..at])
  Window.scroll_into_view("passage-{desk.reading.passage_at(at)}")
}

pub fn show_pane(chosen: Pane) { @pane = chosen }

pub fn show_character(id: CharacterId?) {
  @selected = id
  @pane = if id is none { :cast } else { :details }
}

pub fn show_line(line: Int) {
  (@selected, @pane) = (none, :details)
  scroll_to_line(line)
}

pub fn scroll_to_line(line: Int) {
  @caret = (desk.notes.get(line) else return).line.span.start
  Window.scroll_into_view("line-{line}")
}

pub fn show_scene(wanted: Int) {
  scroll_to_line(desk.notes.partition_point(it => it.line.scene < wanted))
}

// This goes round to the first spot after the last.
pub fn show_next_spot() {
  first = desk.spots.first() else return
  at = @caret else 0
  current = @number else (desk.notes.partition_point(it => it.line.span.start < at) - 1)
  show_line((desk.spots.first_where(spot => spot.number > current) else first).number)
}
