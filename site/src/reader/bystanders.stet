// Works out which lines come just after a sentence about someone outside the cast.
import ../prose/paragraph { Paragraph }
import ./clues { Subject }

// The stranger before each of a paragraph's quotations, and last the one before whatever follows
// the paragraph. `earlier` is the one before the paragraph itself.
pub fn strangers_before(
  paragraph: Paragraph,
  earlier: Text?,
  covering_tag: Subject?,
) -> List<Text?> {
  var found = List<Text?>()
  var stranger = earlier, ruling_tag = covering_tag, follows_speech = false
  for quote in paragraph.quotes {
    tag = quote.clues.resolved_tag()
    if quote.topic is some(topic) {
      stranger = topic.stranger
    } else if follows_speech and not continues(tag, ruling_tag) {
      stranger = none
    }

    if is_settled_by(tag, ruling_tag) { stranger = none }
    found.push(stranger)
    if tag is not none { ruling_tag = tag }
    follows_speech = quote.clues.place != :phrase
  }

  runs_on = paragraph.leaves_speech_open() and ruling_tag is not some(:named(_))
  found.push(match paragraph.last_topic {
    some(topic) => topic.stranger
    none => if follows_speech and not runs_on { none } else { stranger }
  })

  found
}

// The doubt goes for both halves of: “Coffee,” he said, “or tea?”
fn continues(tag: Subject?, earlier_tag: Subject?) -> Bool {
  tag is not none and (earlier_tag is none or earlier_tag == tag)
}

fn is_settled_by(tag: Subject?, earlier_tag: Subject?) -> Bool {
  some(:named(speaker)) = earlier_tag else return false
  tag is none or (tag is some(:pronoun(fits)) and fits.has(speaker))
}
