// A whole text's paragraphs. Parsing is the slow part of reading, and a keystroke changes only one
// paragraph, so the others are taken from the last time.
import ../story/cast { Character }
import ./names { Names }
import ./paragraph { Paragraph }

pub type Parsed { cast: List<Character>, pub readonly paragraphs: List<Frozen<Paragraph>> }

pub fn Parsed.new() -> Parsed { Parsed { cast: [], paragraphs: [] } }

pub fn Parsed.revised(self, text: Str, cast: [Character]) -> Parsed {
  var known = Map<Str, Int>()
  if cast == @cast {
    for index, earlier in @paragraphs { known[earlier.text] = index }
  }

  names = Names(cast)
  paragraphs = text.split('\n').list().map(written => match known.get(written) {
    some(index) => @paragraphs[index]
    none => Frozen.of(Paragraph(written, names))
  })

  Parsed { cast, paragraphs }
}
