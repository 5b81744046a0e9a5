// Compares what the reader heard with what the novelist meant, and finds the places to look at.
import json { Json }
import ../reader/reading { Line }
import ../story/cast { CharacterId }
import ../story/intents { Intents, Meant }

// How many bare turns in a row a reader can count before they have to look back.
pub table Attention | turns: Int | label: Str {
  drowsy            | 3          | "Drowsy"
  typical           | 5          | "Typical"
  attentive         | 8          | "Attentive"
}

pub Attention is Json

pub table Standing | is_trouble: Bool | label: Str {
  clear            | false            | "Clear"
  losing_count     | true             | "Losing count"
  unclear          | true             | "Unclear"
  misread          | true             | "Misread"
  // Unclear too, but a reader won't mind, since it isn't speech or is anonymous on purpose.
  left_open        | false            | "Left open"
}

// `number` is the line's position among all of the manuscript's.
pub data Note { key number: Int, line: Line, meant: Meant?, standing: Standing }

// Whose line it really is. The novelist's word counts for more than the reader's.
pub fn Note.owner(self) -> CharacterId? {
  match @meant {
    some(:character(id)) => id
    some(:no_one) => none
    none => @line.verdict.speaker()
  }
}

// Whom the page offers to tag the line for.
pub fn Note.needs_tag_for(self) -> CharacterId? {
  if @standing.is_trouble { @owner() } else { none }
}

pub fn notes_on(lines: [Line], intents: Intents, attention: Attention) -> List<Note> {
  claim result.size == lines.size and every at, note in result { note.line == lines[at] }
  claim every at, note in result {
    note.number == at and note.meant == intents.get(lines[at].span.start)
  }

  // A line that's meant for someone is flagged whenever the reader doesn't hear that person, and
  // it's that person whom a tag is sought for.
  claim every at, line in lines {
    if intents.get(line.span.start) is some(:character(id)) and line.verdict.speaker() != id {
      result[at].standing.is_trouble and result[at].needs_tag_for() == id
    }
  }

  // It's called misread just when the reader hears someone else.
  claim every note in result {
    (note.standing == :misread)
      == (note.meant is some(:character(id))
        and note.line.verdict is :heard(speaker, _)
        and speaker != id)
  }

  // Whatever she declares, a line with no speaker stays marked as unclear, and no other line is.
  claim every note in result {
    (note.line.verdict is :unclear(_)) == (note.standing is :unclear | :left_open)
  }

  List.filled_by(lines.size, number => {
    line = lines[number]
    meant: Meant? = intents.get(line.span.start)
    Note { number, line, meant, standing: standing_of(line, meant, attention) }
  })
}

fn standing_of(line: Line, meant: Meant?, attention: Attention) -> Standing {
  :heard(speaker, reason) = line.verdict else {
    is_harmless = meant == :no_one or (meant is none and line.verdict == :unclear(:phrase))
    return if is_harmless { :left_open } else { :unclear }
  }

  if meant is some(:character(id)) and id != speaker { return :misread }

  // A long run is flagged only where it needs a tag, since a tag starts the count again.
  is_one_too_many =
    reason is :turn_taking(_) | :two_alone(_) and line.counted_turns % (attention.turns + 1) == 0
  if is_one_too_many { :losing_count } else { :clear }
}

// A place where the reader loses track, and how many lines after it stay unclear.
pub data Spot { key number: Int, knock_on: Int = 0 }

pub fn spots_in(notes: [Note]) -> List<Spot> {
  // A mismatch is never hidden in another line's spot.
  claim every note in notes { is_listed_if_declared(note, result) }

  var spots = List<Spot>()
  for at, note in notes {
    if not note.standing.is_trouble { continue }
    if at > 0 and is_knock_on(notes[at - 1], note) and edit spots.last() is some(spot) {
      spot.knock_on += 1
    } else {
      spots.push(Spot { number: note.number })
    }
  }

  spots
}

spec fn is_listed_if_declared(note: Note, spots: [Spot]) -> Bool {
  not note.standing.is_trouble
    or note.meant is none
    or spots.map(spot => spot.number).has(note.number)
}

fn is_knock_on(before: Note, note: Note) -> Bool {
  before.standing == :unclear
    and note.standing == :unclear
    and note.meant is none
    and before.line.scene == note.line.scene
}
