// Whom the novelist meant by each line, and how that stays with the line as she rewrites.
import diff
import json { Json }
import ../prose/breaks { is_scene_break }
import ../prose/dividing { paragraphs_of }
import ../prose/quotations
import ../prose/span { Span }
import ./cast { CharacterId }
import ./following { Remnant }
import ./splice { Splice }

// `no_one` is for a line that's anonymous on purpose, such as a voice in a crowd.
pub type Meant = character(CharacterId) | no_one
pub Meant is Json

// The key is the position of a quotation's opening mark.
pub type Intents = Map<Int, Meant>

// A quotation that an edit removed. If it's pasted back, its intent comes with it.
pub data Cutting { words: Text, meant: Meant? }

// A stub is an opening mark with no words of its own, though it may have run into the next line.
// `words` has ' for every apostrophe and quotation mark, so that restyling them isn't a rewording.
type Quoted { at: Int, words: Text, is_stub: Bool }

// A cut line that's pasted over another has replaced its opening mark too, though the two look the
// same. Any other words that are pasted there are taken for a rewording.
pub fn as_paste(splice: Splice, after: Str, cut: [Cutting]) -> Splice {
  first = quotations_touching(after, splice.inserted).first() else return splice
  if cut.any(cutting => cutting.words == first.words) { splice.back_to(first.at) } else { splice }
}

// An intent follows its opening mark. Within the edit itself it follows its words, so that it
// survives a whole revised chapter being pasted over the old one.
pub fn follow(
  intents: Intents,
  before: Str,
  after: Str,
  splice: Splice,
  edit cuttings: List<Cutting>,
) -> Intents {
  spec were = quotations_touching(before, splice.removed)
  spec are = quotations_touching(after, splice.inserted)

  // An edit before a line moves its intent along, and one in a later line of text leaves it alone.
  claim every at, meant in intents {
    if place_if_untouched(before, after, splice, at) is some(moved) { result.get(moved) == meant }
  }

  // Any other edit that spares its opening mark keeps it there, unless words have changed places.
  claim every at, meant in intents {
    if at < before.size
        and splice.follow(at) is some(moved)
        and not has_rival(were, are, at, moved) {
      result.get(moved) == meant
    }
  }

  // A line whose words are like no other's in the edit keeps its intent, wherever the edit puts it.
  claim every was in were {
    every now in are {
      if are_only_twins(were, are, was, now) and intents.get(was.at) is some(meant) {
        result.get(now.at) == meant
      }
    }
  }

  // No line gets an intent from one that had neither its opening mark nor its words.
  claim every at, meant in result {
    (any from, declared in intents { declared == meant and splice.follow(from) == at })
      or any now in are {
        now.at == at
          and ((old cuttings).has(Cutting { words: now.words, meant })
            or any was in were { was.words == now.words and intents.get(was.at) == meant })
      }
  }

  // A cutting has the intent of a line that had words of its own.
  claim cuttings == old cuttings or every cutting in cuttings {
    any was in were {
      not was.is_stub and cutting.words == was.words and cutting.meant == intents.get(was.at)
    }
  }

  old_quotes = quotations_touching(before, splice.removed)
  new_quotes = quotations_touching(after, splice.inserted)

  prove every quote in old_quotes { place_if_untouched(before, after, splice, quote.at) is none }
  prove every quote in new_quotes {
    every at, _ in intents { place_if_untouched(before, after, splice, at) != quote.at }
  }

  prove every at, _ in intents {
    if place_if_untouched(before, after, splice, at) is some(moved) {
      splice.follow(at) == moved and not has_rival(were, are, at, moved)
    }
  }

  origins = origins_of(old_quotes, new_quotes)
  matched = Set.of(origins.values())

  pasted = new_quotes.filter(quote => splice.inserted.has(quote.at) and not origins.has(quote.at))
  var followed = restore(cuttings, pasted)

  // Every new line begins as a stub, so a stub's cutting would be restored to them all.
  cut = old_quotes
    .filter(
      quote => splice.removed.has(quote.at) and not matched.has(quote.at) and not quote.is_stub
    )
    .map(quote => Cutting { words: quote.words, meant: intents.get(quote.at) })
  if not cut.is_empty() { cuttings = cut }

  carry(intents, splice, origins, edit followed)
  prove every at, meant in intents {
    if at < before.size
        and splice.follow(at) is some(moved)
        and not has_rival(were, are, at, moved) {
      followed.get(moved) == meant
    }
  } by {
    prove every to, from in origins { (from == at) == (splice.follow(at) == to) }
  }

  followed
}

// Where the lines were whose intents an edit has dropped. `followed` is the intents after it. One
// is as good as dropped if its mark is still there, but no longer opens a line.
pub fn dropped(
  intents: Intents,
  followed: Intents,
  before: Str,
  after: Str,
  splice: Splice,
) -> List<Int> {
  require splice.removed.end <= before.size and splice.inserted.end <= after.size

  claim accounts_for(result, intents, followed, before, after, splice)

  if intents.is_empty() { return [] }

  origins = origins_of(
    quotations_touching(before, splice.removed),
    quotations_touching(after, splice.inserted),
  )
  var moves = Map<Int, Int>()
  for to, from in origins {
    invariant every at, moved in moves { origins.get(moved) == at }

    moves[from] = to
  }

  openings = Set.of(openings_in(after))
  openings_in(before).filter(at => {
    meant = intents.get(at) else return false
    moved = moves.get(at) else (splice.follow(at) else return true)
    is_anothers = origins.get(moved) is some(origin) and origin != at
    is_anothers or not openings.has(moved) or followed.get(moved) != meant
  })
}

// Each declared line is among the lost, or else a line with its mark or its words has its intent.
pub spec fn accounts_for(
  lost: [Int],
  intents: Intents,
  followed: Intents,
  before: Str,
  after: Str,
  splice: Splice,
) -> Bool {
  were = quotations_touching(before, splice.removed)
  are = quotations_touching(after, splice.inserted)
  (every at in lost { intents.has(at) }) and every at in openings_in(before) {
    not intents.has(at) or lost.has(at) or any moved in openings_in(after) {
      followed.get(moved) == intents.get(at)
        and (splice.follow(at) == moved or are_twins_at(were, are, at, moved))
    }
  }
}

// The quotations and the lines of text that an edit takes out and puts back.
pub fn repeated(before: Str, after: Str, splice: Splice) -> List<Remnant> {
  remnants_of(
    quotations_touching(before, splice.removed),
    quotations_touching(after, splice.inserted),
  ) + remnants_of(text_lines_in(before, splice.removed), text_lines_in(after, splice.inserted))
}

fn remnants_of(were: [Quoted], are: [Quoted]) -> List<Remnant> {
  origins = origins_of(were, are)
  are.filter_map(now => Remnant { from: try origins.get(now.at), to: now.at, size: now.words.size })
}

fn text_lines_in(text: Str, edited: Span) -> List<Quoted> {
  var found = List<Quoted>(), at = edited.start
  for text_line in edited.cut_from(text).split('\n') {
    if not text_line.is_blank() and not is_scene_break(text_line) {
      indent = text_line.size - text_line.trim_start().size
      found.push(Quoted { at: at + indent, words: straightened(text_line.trim()), is_stub: false })
    }

    at += text_line.size + 1
  }

  found
}

fn openings_in(text: Str) -> List<Int> {
  quotations_touching(text, Span { start: 0, end: text.size }).map(quote => quote.at)
}

// Takes each intent to the line that has its words, or else to where its opening mark has gone.
fn carry(intents: Intents, splice: Splice, origins: Map<Int, Int>, edit followed: Intents) {
  claim every at, meant in intents {
    if (every _, origin in origins { origin != at })
        and splice.follow(at) is some(moved)
        and not origins.has(moved) {
      followed.get(moved) == meant
    }
  }

  claim every at, origin in origins {
    not intents.has(origin) or followed.get(at) == intents.get(origin)
  }

  claim every at, meant in followed {
    (old followed).get(at) == meant or has_source(intents, splice, origins, at, meant)
  }

  matched = Set.of(origins.values())
  for at, meant in intents {
    invariant every done, declared in intents {
      if not _rest.has(done)
          and not matched.has(done)
          and splice.follow(done) is some(moved)
          and not origins.has(moved) {
        followed.get(moved) == declared
      }
    }

    invariant every to, given in followed {
      (old followed).get(to) == given or has_source(intents, splice, origins, to, given)
    }

    if not matched.has(at) and splice.follow(at) is some(moved) and not origins.has(moved) {
      followed[moved] = meant
    }
  }

  for at, origin in origins {
    invariant every from, declared in intents {
      if not matched.has(from) and splice.follow(from) is some(moved) and not origins.has(moved) {
        followed.get(moved) == declared
      }
    }

    invariant every to, from in origins {
      _rest.has(to) or not intents.has(from) or followed.get(to) == intents.get(from)
    }

    invariant every to, given in followed {
      (old followed).get(to) == given or has_source(intents, splice, origins, to, given)
    }

    followed[at] = intents.get(origin) else continue
  }
}

spec fn has_source(
  intents: Intents,
  splice: Splice,
  origins: Map<Int, Int>,
  at: Int,
  meant: Meant,
) -> Bool {
  if origins.get(at) is some(origin) { return intents.get(origin) == meant }
  any from, declared in intents { declared == meant and splice.follow(from) == at }
}

pub spec fn place_if_untouched(before: Str, after: Str, splice: Splice, at: Int) -> Int? {
  if at >= before.size { return none }
  if at >= splice.removed.end { return at + splice.inserted.end - splice.removed.end }
  is_in_earlier_text_line = any between in at + 1..splice.removed.start {
    before.bytes.get(between) == '\n' and after.bytes.get(between) == '\n'
  }

  if is_in_earlier_text_line { at } else { none }
}

// Whether the line's old words are now another line's, or its new words were another line's.
spec fn has_rival(were: [Quoted], are: [Quoted], at: Int, moved: Int) -> Bool {
  any was in were {
    any now in are {
      was.words == now.words and (was.at == at) != (now.at == moved)
    }
  }
}

spec fn are_only_twins(were: [Quoted], are: [Quoted], was: Quoted, now: Quoted) -> Bool {
  was.words == now.words and is_unique(were, was) and is_unique(are, now)
}

spec fn is_unique(quotes: [Quoted], quote: Quoted) -> Bool {
  every other in quotes { (other.words == quote.words) == (other.at == quote.at) }
}

spec fn are_twins_at(were: [Quoted], are: [Quoted], from: Int, to: Int) -> Bool {
  any was in were {
    any now in are { was.at == from and now.at == to and was.words == now.words }
  }
}

// For each new quotation that has an old one's words, where that one was.
fn origins_of(old_quotes: [Quoted], new_quotes: [Quoted]) -> Map<Int, Int> {
  claim every at, origin in result { are_twins_at(old_quotes, new_quotes, origin, at) }
  claim every was in old_quotes {
    every now in new_quotes {
      if are_only_twins(old_quotes, new_quotes, was, now) { result.get(now.at) == was.at }
    }
  }

  var origins = Map<Int, Int>()
  for change in diff.items(words_of(old_quotes), words_of(new_quotes)) {
    invariant every at, origin in origins { are_twins_at(old_quotes, new_quotes, origin, at) }

    // A diff makes no claims, so its words are compared again.
    if change is :same(from, to) and old_quotes[from].words == new_quotes[to].words {
      origins[new_quotes[to].at] = old_quotes[from].at
    }
  }

  // A diff finds only those that kept their order.
  in_order = Set.of(origins.values())
  var spare = Map<Text, Int>()
  for index, quote in old_quotes {
    invariant every words, at in spare {
      any was in old_quotes { was.words == words and was.at == at }
    }

    invariant every done in 0..index {
      in_order.has(old_quotes[done].at) or spare.has(old_quotes[done].words)
    }

    if not in_order.has(quote.at) and not spare.has(quote.words) { spare[quote.words] = quote.at }
  }

  for index, quote in new_quotes {
    invariant every words, at in spare {
      any was in old_quotes { was.words == words and was.at == at }
    }

    invariant every at, origin in origins { are_twins_at(old_quotes, new_quotes, origin, at) }
    invariant every was in old_quotes {
      every place, now in new_quotes {
        if are_only_twins(old_quotes, new_quotes, was, now) {
          origins.has(now.at) or (place >= index and spare.has(now.words))
        }
      }
    }

    if not origins.has(quote.at) and spare.swap_remove(quote.words) is some(origin) {
      origins[quote.at] = origin
    }
  }

  origins
}

fn restore(cuttings: [Cutting], pasted: [Quoted]) -> Intents {
  claim every at, meant in result {
    any quote in pasted {
      quote.at == at and cuttings.has(Cutting { words: quote.words, meant })
    }
  }

  var restored = Map<Int, Meant>()
  if pasted.is_empty() { return restored }

  for change in diff.items(cuttings.map(cutting => copy cutting.words), words_of(pasted)) {
    if change is :same(from, to)
        and cuttings[from].words == pasted[to].words
        and cuttings[from].meant is some(meant) {
      restored[pasted[to].at] = meant
    }
  }

  restored
}

fn straightened(words: Str) -> Text {
  words.replace("‘", "'").replace("’", "'").replace("“", "'").replace("”", "'").replace("\"", "'")
}

fn words_of(quotes: [Quoted]) -> List<Text> { quotes.map(quote => quote.words) }

fn quotations_touching(text: Str, edited: Span) -> List<Quoted> {
  claim every quote in result {
    quote.at < edited.end
      and every between in quote.at..edited.start { text.bytes.get(between) != '\n' }
  }

  // An edit in a quotation's later lines of text leaves its opening mark, and so its intent, alone.
  text_line_start = (text[..edited.start].bytes.find_last('\n') else -1) + 1
  var found = List<Quoted>(), next = 0
  for paragraph in paragraphs_of(text) {
    start = next
    next += paragraph.size + 1
    if start > edited.end { break }
    if next <= text_line_start { continue }
    for quotation in quotations.find(paragraph) {
      span = quotation.span.moved_by(start)
      if text_line_start <= span.start < edited.end and edited.start < span.end {
        words = quotation.words.cut_from(paragraph)
        opening = paragraph[quotation.span.start..quotation.words.start]
        is_stub = words.is_blank() or words.trim().starts_with(opening)
        found.push(Quoted { at: span.start, words: straightened(words), is_stub })
      }
    }
  }

  found
}
