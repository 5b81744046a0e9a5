// Finds the names that may only be answers, as in: “Who did it?” “Tom,” said Ruth.
import ../prose/paragraph { Paragraph }

// How many lines before a quotation the question is that its first name in address would answer.
// All of one turn's quotations share their names in address, so that may be more than one.
pub fn lines_since_question(paragraph: Paragraph, index: Int, follows_question: Bool) -> Size? {
  if index == 0 or paragraph.is_one_turn {
    return if follows_question and paragraph.quotes[0].is_lone_call { index + 1 } else { none }
  }

  (previous, quote) = (paragraph.quotes[index - 1], paragraph.quotes[index])
  is_reply = quote.clues.tag is not none and quote.clues.tag != previous.clues.nearest_tag()
  if is_reply and quote.is_lone_call and paragraph.asks_at(index - 1) { 1 } else { none }
}
