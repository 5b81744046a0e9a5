// The sheet that the novelist writes on. A transparent textarea lies over a tinted copy of its
// text, so typing, selecting and spelling are all the browser's own.
import browser
import ../commands
import ../desk
import ../focus
import ../notes/rows { Highlight, Row }
import ../story/cuttings { Gesture }
import ./signs { Flag, tint_of }

live drawn = rows.rows_of(desk.text, desk.reading.passages, desk.notes, desk.cast)

fn write(text: Str, caret: Int, input_type: Str) {
  desk.write(text, caret, gesture: gesture_of(input_type))
  focus.move_caret(caret)
}

table gesture_of(input_type: Str) -> Gesture {
  "deleteByCut"     => :cut
  "insertFromPaste" => :paste
  else              => :other
}

// The browser's Edit menu sends no key.
fn take_over_undo(event: TextEvent) {
  if event.input_type is not "historyUndo" | "historyRedo" { return }
  event.prevent_default()
  commands.run(if event.input_type == "historyUndo" { :undo } else { :redo })
}

// A word processor copies a picture along with its text, which the drop zone would take for a file.
fn keep_pasted_text(event: TextEvent) {
  if not event.text.is_empty() { event.stop_propagation() }
}

// The browser counts in UTF-16 units, and the manuscript in bytes.
fn follow_caret(field: HTMLTextAreaElement) {
  document.on_selectionchange(_ => {
    if field.matches(":focus") {
      focus.move_caret(String.slice(field.value, 0, field.selection_start).size)
    }
  })
}

pub view Editor() {
  <div class="sheet">
    <div class="prose">
      <div class="tinted" aria-hidden="true">
        for index, row in @drawn { <Paragraph number={index} row={row}/> }
      </div>
      <textarea
        id="manuscript"
        aria-label="Manuscript"
        placeholder="Write here, or paste a chapter."
        value={desk.text}
        on.input={write(value, event.selection?.1 else 0, event.input_type)}
        on.keydown={commands.press(event)}
        on.beforeinput={take_over_undo(event)}
        on.paste={keep_pasted_text(event)}
        on.mount={follow_caret(element)}
      ></textarea>
    </div>
  </div>
}

view Paragraph(number: Int, row: Row) {
  <div id="passage-{number}" class="paragraph" class.scene-break={row.is_break}>
    if row.headline() is some(highlight) { <Cue highlight={highlight.as_drawn(desk.is_quiet)}/> }
    for index, piece in row.pieces key index {
      if piece.highlight?.as_drawn(desk.is_quiet) is some(highlight) {
        <span
          id="line-{highlight.number}"
          class="quote tint-{tint_of(highlight.speaker)} fade-{highlight.fade} is-{highlight.standing.name}"
          class.current={focus.number == highlight.number}
          class.dimmed={focus.character is some(shown) and shown.id != highlight.owner}
        >
          {piece.text}
        </span>
      } else {
        {piece.text}
      }
    }
  </div>
}

// The name in the margin, as in a play.
view Cue(highlight: Highlight) {
  <span class="cue tint-{tint_of(highlight.speaker)}">
    if highlight.standing.is_trouble { <Flag standing={highlight.standing}/> }
    <span>{highlight.speaker?.name else "Unclear"}</span>
  </span>
}
