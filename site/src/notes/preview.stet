// What a suggestion's button shows.
import ./suggestions { Suggestion }

pub data Preview { before: Text, removed: Text, added: Text, after: Text }

pub fn Preview.new(suggestion: Suggestion, paragraph: Str) -> Preview {
  // It's the whole of the change, so nothing goes that isn't in `removed`.
  claim paragraph == result.before + result.removed + result.after
  claim suggestion.applied_to(paragraph) == result.before + result.added + result.after

  Preview {
    before: paragraph[..suggestion.replaced.start],
    removed: "",
    added: suggestion.text,
    after: paragraph[suggestion.replaced.end..],
  }
}

const nearby_words = 7

// A few whole words from each side of the change.
pub fn Preview.surroundings(self) -> (Text, Text) {
  (before, after) = (@before.split(' ').list(), @after.split(' ').list())
  (
    if before.size > nearby_words {
      "…" + before[before.size - nearby_words..].join(" ")
    } else {
      @before
    },
    if after.size > nearby_words { after[..nearby_words].join(" ") + "…" } else { @after },
  )
}
