// A whole text's paragraphs. Parsing is the slow part of reading, and a keystroke changes only one
// paragraph, so the others are taken from the last time.
import ../story/cast { Character }
import ./dividing { paragraphs_of }
import ./names { Names }
import ./paragraph { Paragraph }

pub type Parsed {
  pub readonly cast: List<Character>,
  pub readonly paragraphs: List<Frozen<Paragraph>>,
}
  // A paragraph that's kept is never out of date.
  claim every paragraph in @paragraphs {
    paragraph.value == Paragraph(paragraph.text, Names(@cast))
  }
  claim every paragraph in @paragraphs { paragraph.value.has_what_was_found() }

pub fn Parsed.new() -> Parsed { Parsed { cast: [], paragraphs: [] } }

pub fn Parsed.revised(self, text: Str, cast: [Character]) -> Parsed {
  claim result.cast == cast
  claim result.paragraphs.size == paragraphs_of(text).size
  claim every number, paragraph in result.paragraphs {
    paragraph.text == paragraphs_of(text)[number]
  }

  var known = Map<Str, Int>()
  if cast == @cast {
    for index, earlier in @paragraphs {
      invariant every written, at in known { 0 <= at < index and @paragraphs[at].text == written }

      known[earlier.text] = index
    }
  }

  names = Names(cast)
  paragraphs = paragraphs_of(text).map(written => match known.get(written) {
    some(index) => @paragraphs[index]
    none => Frozen.of(Paragraph(written, names))
  })

  Parsed { cast, paragraphs }
}
