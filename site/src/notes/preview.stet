// What a suggestion's button shows.
import unicode
import ./suggestions { Suggestion }

pub data Preview { before: Text, removed: Text, added: Text, after: Text }

pub fn Preview.new(suggestion: Suggestion, paragraph: Str) -> Preview {
  // It's the whole of the change, so nothing goes that isn't in `removed`.
  claim paragraph == result.before + result.removed + result.after
  claim if suggestion.applied_to(paragraph) returns revised {
    revised == result.before + result.added + result.after
  }

  (was, now) = (suggestion.replaced.cut_from(paragraph), suggestion.text)

  // The whole words that stay, as "said" does when only the name changes, are left out of it.
  head = (was.common_prefix(now).bytes.find_last(' ') else -1) + 1
  shared = was[head..].common_suffix(now[head..])
  tail = shared.size - (shared.bytes.find(' ') else shared.size)
  Preview {
    before: paragraph[..suggestion.replaced.start + head],
    removed: was[head..was.size - tail],
    added: now[head..now.size - tail],
    after: paragraph[suggestion.replaced.end - tail..],
  }
}

// A new tag only changes the punctuation around it.
pub fn Preview.removes_words(self) -> Bool {
  not unicode.trim_where(@removed, char => not unicode.is_word_char(char)).is_empty()
}

const nearby_words = 7

// A few whole words from each side of the change.
pub fn Preview.surroundings(self) -> (Text, Text) {
  (before, after) = (@before.split(' ').list(), @after.split(' ').list())
  (
    if before.size > nearby_words {
      "…" + before[before.size - nearby_words..].join(" ")
    } else {
      @before
    },
    if after.size > nearby_words { after[..nearby_words].join(" ") + "…" } else { @after },
  )
}
