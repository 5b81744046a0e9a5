// Says in plain words who's there at a line, and why.
import ../reader/company { Attendee, Cause, Whereabouts }
import ../reader/reading { Line }
import ../reader/verdict { someone_else }
import ../story/cast { Character }

// `words` are what put them there, which are none if the novelist's mark did.
pub data Entry {
  character: Character?,
  name: Text,
  whereabouts: Whereabouts,
  cause: Text,
  words: Text?,
}

const longest_excerpt = 120

// Those who are there come first, and those who have left come last.
pub fn attendance_at(line: Line, lines: [Line], cast: [Character]) -> List<Entry> {
  scene = lines[lines.partition_point(other => other.scene < line.scene)..]
  line.company
    .sorted_by(person => (person.whereabouts is :left(_), person.whereabouts != :there))
    .map(person => entry_of(person, scene, cast))
}

fn entry_of(person: Attendee, scene: [Line], cast: [Character]) -> Entry {
  character: Character? = copy cast.first_where(it => person.voice == :member(it.id))
  name: Text = match person.voice {
    :member(_) => character?.name else panic("a reading names only the cast")
    :stranger(_) if person.voice == someone_else => "Someone else"
    :stranger(description) => "Someone else ({description})"
  }

  words: Text? = match person.cause {
    :narration(sentence) => sentence
    :call(number) | :speech(number) => "“{excerpt(scene[number].words)}”"
    :mark => none
  }

  Entry { character, name, whereabouts: person.whereabouts, cause: label_of(person.cause), words }
}

table label_of(cause: Cause) -> Str {
  :narration(_) => "Narration:"
  :call(_)      => "Called:"
  :speech(_)    => "Speaks:"
  :mark         => "Your mark: there from the start"
}

// A name in address is usually at one end or the other.
fn excerpt(words: Str) -> Text {
  if words.size <= longest_excerpt { return words }
  "{words.first_bytes(longest_excerpt / 2)}…{words.last_bytes(longest_excerpt / 2)}"
}
