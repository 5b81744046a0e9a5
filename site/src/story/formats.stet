// Turns the files that a novelist brings into manuscripts.
import json
import ../prose/breaks { is_scene_break }
import ./cast { objection }
import ./manuscript { Manuscript }

// A .json file has to be one of the page's own backups. Anything else is taken as plain text.
pub fn read(file_name: Str, contents: Str) -> Manuscript? {
  if file_name.lower_ascii().ends_with(".json") { return read_backup(contents) }
  if contents.has(0) { return none }

  // A textarea holds only "\n", and positions in the text have to agree with it.
  text = contents.replace("\r\n", "\n").replace("\r", "\n")
  Manuscript(file_name.cut_last('.').0, if is_wrapped(text) { unwrapped(text) } else { text }, [])
}

pub fn backup_of(kept: Manuscript) -> Text { json.encode(kept) }

// An older backup may have a name with a verb in it, which is no reason to lose the manuscript.
fn read_backup(contents: Str) -> Manuscript? {
  found = try json.try_decode<Manuscript>(contents)
  is_sound = not found.text.has('\r')
    and found.intents.all((at, _) => 0 <= at < found.text.size)
    and found.marks.all(mark => 0 <= mark.at < found.text.size)
    and Set.of(found.cast.map(character => character.id)).size == found.cast.size
    and found.cast.all(character => objection(found.cast, character) is none | some(:has_verb(_)))
  if is_sound { found } else { none }
}

// Old plain-text books are broken into lines of about this many characters.
const narrowest_wrap = 50
const widest_wrap = 80

// Wrapped text has some blank lines, and its other line breaks nearly all come
// close to one margin. Unwrapping anything else would run different speakers together.
fn is_wrapped(text: Str) -> Bool {
  lines = text.lines()
  var broken = List<Str>()
  for at in 1..lines.size {
    if not lines[at - 1].is_blank() and not lines[at].is_blank() { broken.push(lines[at - 1]) }
  }

  at_margin = broken.count(line => narrowest_wrap <= line.char_count() <= widest_wrap)
  mid_sentence = broken.count(line => is_mid_sentence(line))
  text.contains("\n\n") and at_margin * 5 > broken.size * 4 and mid_sentence * 2 > broken.size
}

fn unwrapped(text: Str) -> Text {
  lines = text.lines()
  var joined = ""
  for at, line in lines {
    if at > 0 {
      joined.add(if runs_into(lines[at - 1], line) { " " } else { "\n" })
    }

    joined.add(line.trim())
  }

  joined
}

// Even with no blank line, a paragraph ends where a line stops short of the margin, or where the
// next is indented, is a scene break or begins another speech.
fn runs_into(line: Str, next: Str) -> Bool {
  if line.is_blank() or next.is_blank() or indent_of(next) > indent_of(line) { return false }

  (ending, opening) = (line.trim_end(), next.trim())
  stops_short = ending.char_count() + opening.cut(' ').0.char_count() < narrowest_wrap
  is_break =
    not is_mid_sentence(ending) and opening.size < narrowest_wrap and is_scene_break(opening)
  is_reply = [("”", "“"), ("\"", "\""), ("’", "‘"), ("'", "'"), ("»", "«")].any(
    ((closer, opener)) => ending.ends_with(closer) and opening.starts_with(opener)
  )
  not (stops_short or is_break or is_reply)
}

fn indent_of(line: Str) -> Int { line.size - line.trim_start().size }

fn is_mid_sentence(line: Str) -> Bool { line.trim_end().bytes.last() is some('a'..='z' | ',') }
