// Turns the files that a novelist brings into manuscripts.
import json
import ./cast { objection }
import ./manuscript { Manuscript }

// A .json file has to be one of the page's own backups. Anything else is taken as plain text.
pub fn read(file_name: Str, contents: Str) -> Manuscript? {
  if file_name.lower_ascii().ends_with(".json") { return read_backup(contents) }
  if contents.has(0) { return none }

  // A textarea holds only "\n", and positions in the text have to agree with it.
  text = contents.replace("\r\n", "\n").replace("\r", "\n")
  Manuscript(file_name.cut_last('.').0, if is_wrapped(text) { unwrapped(text) } else { text }, [])
}

pub fn backup_of(kept: Manuscript) -> Text { json.encode(kept) }

// An older backup may have a name with a verb in it, which is no reason to lose the manuscript.
fn read_backup(contents: Str) -> Manuscript? {
  found = try json.try_decode<Manuscript>(contents)
  is_sound = not found.text.has('\r')
    and found.intents.all((at, _) => 0 <= at < found.text.size)
    and Set.of(found.cast.map(character => character.id)).size == found.cast.size
    and found.cast.all(character => objection(found.cast, character) is none | some(:has_verb(_)))
  if is_sound { found } else { none }
}

// Old plain-text books are broken into lines of about this many characters.
const narrowest_wrap = 50
const widest_wrap = 80

// Wrapped text has blank lines between its paragraphs, and its other line breaks nearly all come
// close to one margin. Unwrapping anything else would run different speakers together.
fn is_wrapped(text: Str) -> Bool {
  lines = text.lines()
  var broken = List<Str>()
  for at in 1..lines.size {
    if not lines[at - 1].is_blank() and not lines[at].is_blank() { broken.push(lines[at - 1]) }
  }

  at_margin = broken.count(line => narrowest_wrap <= line.char_count() <= widest_wrap)
  mid_sentence = broken.count(line => line.trim_end().bytes.last() is some('a'..='z' | ','))
  text.contains("\n\n") and at_margin * 5 > broken.size * 4 and mid_sentence * 2 > broken.size
}

fn unwrapped(text: Str) -> Text {
  var joined = "", is_in_paragraph = false
  for line in text.lines() {
    if line.is_blank() {
      joined.add(if is_in_paragraph { "\n\n" } else { "\n" })
    } else {
      joined.add(if is_in_paragraph { " {line.trim()}" } else { line.trim() })
    }

    is_in_paragraph = not line.is_blank()
  }

  joined
}
