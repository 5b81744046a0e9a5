// The words that an edit takes out and puts in, and which of them are the same. Declarations and
// marks both find their way through a pasted revision by these.
import diff
import ../prose/breaks { is_scene_break }
import ../prose/dividing { paragraphs_of }
import ../prose/quotations
import ../prose/span { Span }

// A quotation or a line of text, and where it begins. `words` has ' for every apostrophe and
// quotation mark, so that restyling them isn't a rewording.
pub data Excerpt { at: Int, words: Text }

pub fn quotations_touching(text: Str, edited: Span) -> List<Excerpt> {
  claim every quote in result {
    quote.at < edited.end
      and every between in quote.at..edited.start { text.bytes.get(between) != '\n' }
  }

  // An edit in a quotation's later lines of text leaves its opening mark, and so its intent, alone.
  text_line_start = (text[..edited.start].bytes.find_last('\n') else -1) + 1
  var found = List<Excerpt>(), next = 0
  for paragraph in paragraphs_of(text) {
    start = next
    next += paragraph.size + 1
    if start > edited.end { break }
    if next <= text_line_start { continue }
    for quotation in quotations.find(paragraph) {
      span = quotation.span.moved_by(start)
      if text_line_start <= span.start < edited.end and edited.start < span.end {
        words = straightened(quotation.words.cut_from(paragraph))
        found.push(Excerpt { at: span.start, words })
      }
    }
  }

  found
}

pub fn text_lines_in(text: Str, edited: Span) -> List<Excerpt> {
  var found = List<Excerpt>(), at = edited.start
  for text_line in edited.cut_from(text).split('\n') {
    if not text_line.is_blank() and not is_scene_break(text_line) {
      indent = text_line.size - text_line.trim_start().size
      found.push(Excerpt { at: at + indent, words: straightened(text_line.trim()) })
    }

    at += text_line.size + 1
  }

  found
}

fn straightened(words: Str) -> Text {
  words.replace("‘", "'").replace("’", "'").replace("“", "'").replace("”", "'").replace("\"", "'")
}

pub fn words_of(excerpts: [Excerpt]) -> List<Text> { excerpts.map(excerpt => excerpt.words) }

// For each of the new excerpts that has an old one's words, where that one was.
pub fn origins_of(were: [Excerpt], are: [Excerpt]) -> Map<Int, Int> {
  claim every at, origin in result { are_twins_at(were, are, origin, at) }
  claim every was in were {
    every now in are {
      if are_only_twins(were, are, was, now) { result.get(now.at) == was.at }
    }
  }

  var origins = Map<Int, Int>()
  for change in diff.items(words_of(were), words_of(are)) {
    invariant every at, origin in origins { are_twins_at(were, are, origin, at) }

    // A diff makes no claims, so its words are compared again.
    if change is :same(from, to) and were[from].words == are[to].words {
      origins[are[to].at] = were[from].at
    }
  }

  // A diff finds only those that kept their order.
  in_order = Set.of(origins.values())
  var spare = Map<Text, Int>()
  for index, excerpt in were {
    invariant every words, at in spare {
      any was in were { was.words == words and was.at == at }
    }

    invariant every done in 0..index { in_order.has(were[done].at) or spare.has(were[done].words) }

    if not in_order.has(excerpt.at) and not spare.has(excerpt.words) {
      spare[excerpt.words] = excerpt.at
    }
  }

  for index, excerpt in are {
    invariant every words, at in spare {
      any was in were { was.words == words and was.at == at }
    }

    invariant every at, origin in origins { are_twins_at(were, are, origin, at) }
    invariant every was in were {
      every place, now in are {
        if are_only_twins(were, are, was, now) {
          origins.has(now.at) or (place >= index and spare.has(now.words))
        }
      }
    }

    if not origins.has(excerpt.at) and spare.swap_remove(excerpt.words) is some(origin) {
      origins[excerpt.at] = origin
    }
  }

  origins
}

pub spec fn are_only_twins(were: [Excerpt], are: [Excerpt], was: Excerpt, now: Excerpt) -> Bool {
  was.words == now.words and is_unique(were, was) and is_unique(are, now)
}

spec fn is_unique(excerpts: [Excerpt], excerpt: Excerpt) -> Bool {
  every other in excerpts { (other.words == excerpt.words) == (other.at == excerpt.at) }
}

pub spec fn are_twins_at(were: [Excerpt], are: [Excerpt], from: Int, to: Int) -> Bool {
  any was in were {
    any now in are { was.at == from and now.at == to and was.words == now.words }
  }
}
