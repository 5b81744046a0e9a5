// A manuscript that's being edited, for the tests of what stays in place as it changes.
import ../fixtures { players, tom }
import ../reader/reading { Reading }
import ./cuttings { Cuttings, Gesture, Losses }
import ./manuscript { Manuscript }
import ./scene_marks { Presence, corrections_in }
import ./scene_spans { scenes_of }
import ./splice { Splice }

// `dropped` is what the latest edit lost, if it was a paste.
pub data Draft {
  manuscript: Manuscript,
  cuttings: Cuttings = Cuttings(),
  dropped: Losses = Losses {},
}

// Begins with one speaker meant for each line, where 0 is for none.
pub fn Draft.declared(text: Str, speakers: [Int]) -> Draft {
  var manuscript = Manuscript("", text, players)
  for index, line in Reading(text, players).lines {
    if speakers[index] != 0 {
      manuscript.declare(line.span.start, :character(speakers[index]))
    }
  }

  Draft { manuscript }
}

// Tom is marked as there where the text has a ">", and as not there where it has a "<".
pub fn Draft.marked(signed: Str) -> Draft {
  var manuscript = Manuscript("", signed.replace(">", "").replace("<", ""), players), at = 0
  for byte in signed.bytes {
    match byte {
      '>' => manuscript.mark(at, :character(tom.id), :from_the_start)
      '<' => manuscript.mark(at, :character(tom.id), :absent)
      else => at += 1
    }
  }

  Draft { manuscript }
}

// Replaces the text, and the caret ends up at the bar. Returns the draft as it then is.
pub fn Draft.write(edit self, with_caret: Str, gesture: Gesture = :other) -> Draft {
  text = with_caret.replace("|", "")
  splice = Splice.between(@manuscript.text, text, with_caret.cut('|').0.size)
  @dropped = @cuttings.rewrite(edit @manuscript, text, splice, gesture)
  self
}

// Whom each line is meant for, or 0.
pub fn Draft.meant(self) -> List<Int> {
  Reading(@manuscript.text, players).lines.map(line => {
    if @manuscript.intents.get(line.span.start) is some(:character(id)) { id } else { 0 }
  })
}

// Each scene's sign for Tom, or a dot if it has none.
pub fn Draft.signs(self) -> Text {
  scenes_of(@manuscript.text)
    .map(scene => sign_of(corrections_in(@manuscript.marks, scene.whole).get(:character(tom.id))))
    .join("")
}

table sign_of(presence: Presence?) -> Str {
  some(:from_the_start) => ">"
  some(:absent)         => "<"
  none                  => "."
}
