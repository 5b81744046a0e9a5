// The rules about a quotation, followed from the text that's typed to the pieces that are drawn.
import ../prose/dividing { paragraphs_of }
import ../prose/parsed { Parsed }
import ../prose/paragraph { Paragraph }
import ../prose/quotations
import ../reader/reading { Reading }
import ../story/cast { Character }
import ../story/intents { Intents }
import ../story/scene_marks { SceneMark }
import ./review { Attention, notes_on }
import ./rows { Row, highlighted, rows_of }

// This makes the calls that desk.stet and ui/editor.stet do, whatever was parsed before.
pub proof fn every_quotation_is_drawn(
  before: Parsed,
  text: Str,
  cast: [Character],
  intents: Intents,
  marks: [SceneMark],
  attention: Attention,
  is_quiet: Bool,
) {
  claim if before.revised(text, cast) returns parsed
      and Reading.of(parsed, marks) returns read
      and notes_on(read.lines, intents, attention) returns notes
      and rows_of(text, read.passages, notes, cast) returns drawn {
    drawn.size == paragraphs_of(text).size and every number, row in drawn {
      paragraph = parsed.paragraphs[number]
      paragraph.text == paragraphs_of(text)[number]
        and highlighted(row.pieces).size == quotations.find(paragraph.text).size
        and tints_by_tag(row, paragraph, cast, is_quiet)
        and (is_tinted_or_unclear(row, is_quiet) or not names_only(read, cast))
    }
  }
}

// No quotation is both, and none is neither.
spec fn is_tinted_or_unclear(row: Row, is_quiet: Bool) -> Bool {
  every piece in highlighted(row.pieces) {
    piece.highlight?.as_drawn(is_quiet) is some(highlight)
      and (highlight.speaker is none) == (highlight.standing is :unclear | :left_open)
  }
}

spec fn tints_by_tag(row: Row, paragraph: Paragraph, cast: [Character], is_quiet: Bool) -> Bool {
  every index, quote in paragraph.quotes {
    if quote.tag?.subject is some(:named(id)) and cast.any(character => character.id == id) {
      highlighted(row.pieces).get(index)?.highlight?.as_drawn(is_quiet).speaker?.id == id
    }
  }
}

// That the parser finds no one but the cast is only tested.
spec fn names_only(read: Reading, cast: [Character]) -> Bool {
  every line in read.lines {
    if line.verdict is :heard(speaker, _) { cast.any(character => character.id == speaker) }
  }
}
