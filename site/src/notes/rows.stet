// Cuts the manuscript into the pieces that the page tints.
import ../reader/reading { Passage }
import ../story/cast { Character, CharacterId }
import ./review { Note, Standing }

// A paragraph. Its pieces have to spell it exactly, since they're drawn under the field's own text.
// `id` comes from its words, so that adding a paragraph doesn't redraw all those after it.
pub data Row { key id: Text, is_break: Bool, pieces: List<Piece> }
pub data Piece { text: Text, highlight: Highlight? = none }

// How a quotation is drawn. `fade` grows from 0 as the reader gets further from being told who
// speaks.
pub data Highlight {
  key number: Int,
  speaker: Character?,
  owner: CharacterId?,
  standing: Standing,
  fade: Int,
}

const palest = 5

pub fn rows_of(text: Str, passages: [Passage], notes: [Note], cast: [Character]) -> List<Row> {
  claim result.size == passages.size
  claim every number, passage in passages {
    draws(result[number].pieces, text, passage, notes, cast)
  }

  var rows = List<Row>(), seen = Map<Str, Int>()
  for number, passage in passages {
    invariant rows.size == number

    written = passage.span.cut_from(text)
    seen.get_or_insert(written, 0) += 1
    rows.push(Row {
      id: "{seen[written]} {written}",
      is_break: passage.is_break,
      pieces: pieces_of(text, passage, notes, cast),
    })
  }

  rows
}

fn pieces_of(text: Str, passage: Passage, notes: [Note], cast: [Character]) -> List<Piece> {
  claim draws(result, text, passage, notes, cast)

  var pieces = List<Piece>(), at = passage.span.start
  for index, note in notes[passage.first_line..passage.end_line] {
    invariant highlighted(pieces).size == index

    span = note.line.span
    if at < span.start { pieces.push(Piece { text: text[at..span.start] }) }
    pieces.push(Piece { text: span.cut_from(text), highlight: highlight_of(note, cast) })
    at = span.end
  }

  if at < passage.span.end { pieces.push(Piece { text: text[at..passage.span.end] }) }
  pieces
}

// Each of a passage's lines is one highlighted piece, in order, and nothing else is highlighted.
spec fn draws(
  pieces: [Piece],
  text: Str,
  passage: Passage,
  notes: [Note],
  cast: [Character],
) -> Bool {
  highlighted(pieces).size == passage.end_line - passage.first_line
    and every index, piece in highlighted(pieces) {
      notes.get(passage.first_line + index) is some(note) and shows(piece, text, note, cast)
    }
}

pub spec fn highlighted(pieces: [Piece]) -> [Piece] {
  pieces.filter(piece => piece.highlight is not none)
}

// A piece is tinted for whom the reader hears, and never for whom the novelist meant.
spec fn shows(piece: Piece, text: Str, note: Note, cast: [Character]) -> Bool {
  highlight = piece.highlight else return false
  (span, heard) = (note.line.span, note.line.verdict.speaker())
  appears_at(text, piece.text, span.start)
    and piece.text.size == span.end - span.start
    and highlight.number == note.number
    and highlight.standing == note.standing
    and match highlight.speaker {
      some(speaker) => heard == speaker.id and cast.has(speaker)
      none => every character in cast { heard != character.id }
    }
}

// The one that the margin shows, which is the first in trouble, or else the first with a speaker.
pub fn Row.headline(self) -> Highlight? {
  highlights = @pieces.filter_map(piece => piece.highlight)
  highlights.min_by(highlight => (not highlight.standing.is_trouble, highlight.speaker is none))
}

// A quiet sheet draws a line as one that's no trouble. If it's unclear, it still has to look so.
pub fn Highlight.as_drawn(self, is_quiet: Bool) -> Highlight {
  claim if not is_quiet { identical(result, self) }
  claim if is_quiet { not result.standing.is_trouble and result.fade == 0 }

  // Quiet never gives a line to someone else, or passes off an unclear one as clear.
  claim identical(result, Highlight { ..self, standing: result.standing, fade: result.fade })
  claim (result.standing is :unclear | :left_open) == (@standing is :unclear | :left_open)

  if not is_quiet { return self }
  standing: Standing = if @standing is :unclear | :left_open { :left_open } else { :clear }
  Highlight { ..self, standing, fade: 0 }
}

fn highlight_of(note: Note, cast: [Character]) -> Highlight {
  Highlight {
    number: note.number,
    speaker: cast.first_where(character => character.id == note.line.verdict.speaker()),
    owner: note.owner(),
    standing: note.standing,
    fade: min(note.line.counted_turns, palest),
  }
}
