// The manuscript that's open, and all that follows from it.
import ./notes/review
import ./reader/reading { Reading }
import ./story/intents { Cutting }
import ./story/sample
import ./story/splice { Splice }

pub var manuscript = sample.chapter()
var cuttings = List<Cutting>()

pub live text = @manuscript.text
pub live cast = @manuscript.cast
pub live reading = Reading(@text, @cast)
pub live notes = review.notes_on(@reading.lines, @manuscript.intents, :typical)

pub fn write(written: Str, caret: Int) {
  @manuscript.rewrite(written, Splice.between(@text, written, caret), edit @cuttings)
}
