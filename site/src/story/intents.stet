// Whom the novelist meant by each line, and how that stays with the line as she rewrites.
import diff
import json { Json }
import ../prose/span { Span }
import ./cast { CharacterId }
import ./excerpts {
  Excerpt, are_only_twins, are_twins_at, origins_of, quotations_touching, words_of,
}
import ./splice { Splice }

// `no_one` is for a line that's anonymous on purpose, such as a voice in a crowd.
pub type Meant = character(CharacterId) | no_one
pub Meant is Json

// The key is the position of a quotation's opening mark.
pub type Intents = Map<Int, Meant>

// A quotation that an edit removed. If it's pasted back, its intent comes with it.
pub data Cutting { words: Text, meant: Meant? }

// A cut line that's pasted over another has replaced its opening mark too, though the two look the
// same. Any other words that are pasted there are taken for a rewording.
pub fn as_paste(splice: Splice, after: Str, cut: [Cutting]) -> Splice {
  first = quotations_touching(after, splice.inserted).first() else return splice
  if cut.any(cutting => cutting.words == first.words) { splice.back_to(first.at) } else { splice }
}

// An intent follows its opening mark. Within the edit itself it follows its words, so that it
// survives a whole revised chapter being pasted over the old one.
pub fn follow(
  intents: Intents,
  before: Str,
  after: Str,
  splice: Splice,
  edit cuttings: List<Cutting>,
) -> Intents {
  spec were = quotations_touching(before, splice.removed)
  spec are = quotations_touching(after, splice.inserted)

  // An edit before a line moves its intent along, and one in a later line of text leaves it alone.
  claim every at, meant in intents {
    if place_if_untouched(before, after, splice, at) is some(moved) { result.get(moved) == meant }
  }

  // Any other edit that spares its opening mark keeps it there, unless words have changed places.
  claim every at, meant in intents {
    if at < before.size
        and splice.follow(at) is some(moved)
        and not has_rival(were, are, at, moved) {
      result.get(moved) == meant
    }
  }

  // A line whose words are like no other's in the edit keeps its intent, wherever the edit puts it.
  claim every was in were {
    every now in are {
      if are_only_twins(were, are, was, now) and intents.get(was.at) is some(meant) {
        result.get(now.at) == meant
      }
    }
  }

  // No line gets an intent from one that had neither its opening mark nor its words.
  claim every at, meant in result {
    (any from, declared in intents { declared == meant and splice.follow(from) == at })
      or any now in are {
        now.at == at
          and ((old cuttings).has(Cutting { words: now.words, meant })
            or any was in were { was.words == now.words and intents.get(was.at) == meant })
      }
  }

  // A cutting has the intent of a line that had words of its own.
  claim cuttings == old cuttings or every cutting in cuttings {
    any was in were {
      is_stub(was, before) returns _
        and not is_stub(was, before)
        and cutting.words == was.words
        and cutting.meant == intents.get(was.at)
    }
  }

  old_quotes = quotations_touching(before, splice.removed)
  new_quotes = quotations_touching(after, splice.inserted)

  prove every quote in old_quotes { place_if_untouched(before, after, splice, quote.at) is none }
  prove every quote in new_quotes {
    every at, _ in intents { place_if_untouched(before, after, splice, at) != quote.at }
  }

  prove every at, _ in intents {
    if place_if_untouched(before, after, splice, at) is some(moved) {
      splice.follow(at) == moved and not has_rival(were, are, at, moved)
    }
  }

  origins = origins_of(old_quotes, new_quotes)
  matched = Set.of(origins.values())

  pasted = new_quotes.filter(quote => splice.inserted.has(quote.at) and not origins.has(quote.at))
  var followed = restore(cuttings, pasted)

  // Every new line begins as a stub, so a stub's cutting would be restored to them all.
  cut = old_quotes
    .filter(
      quote => splice.removed.has(quote.at)
        and not matched.has(quote.at)
        and not is_stub(quote, before)
    )
    .map(quote => Cutting { words: quote.words, meant: intents.get(quote.at) })
  if not cut.is_empty() { cuttings = cut }

  carry(intents, splice, origins, edit followed)
  prove every at, meant in intents {
    if at < before.size
        and splice.follow(at) is some(moved)
        and not has_rival(were, are, at, moved) {
      followed.get(moved) == meant
    }
  } by {
    prove every to, from in origins { (from == at) == (splice.follow(at) == to) }
  }

  followed
}

// Where the lines were whose intents an edit has dropped. `followed` is the intents after it. One
// is as good as dropped if its mark is still there, but no longer opens a line.
pub fn dropped(
  intents: Intents,
  followed: Intents,
  before: Str,
  after: Str,
  splice: Splice,
) -> List<Int> {
  require splice.removed.end <= before.size and splice.inserted.end <= after.size

  claim accounts_for(result, intents, followed, before, after, splice)

  if intents.is_empty() { return [] }

  origins = origins_of(
    quotations_touching(before, splice.removed),
    quotations_touching(after, splice.inserted),
  )
  var moves = Map<Int, Int>()
  for to, from in origins {
    invariant every at, moved in moves { origins.get(moved) == at }

    moves[from] = to
  }

  openings = Set.of(openings_in(after))
  openings_in(before).filter(at => {
    meant = intents.get(at) else return false
    moved = moves.get(at) else (splice.follow(at) else return true)
    is_anothers = origins.get(moved) is some(origin) and origin != at
    is_anothers or not openings.has(moved) or followed.get(moved) != meant
  })
}

// Each declared line is among the lost, or else a line with its mark or its words has its intent.
pub spec fn accounts_for(
  lost: [Int],
  intents: Intents,
  followed: Intents,
  before: Str,
  after: Str,
  splice: Splice,
) -> Bool {
  were = quotations_touching(before, splice.removed)
  are = quotations_touching(after, splice.inserted)
  (every at in lost { intents.has(at) }) and every at in openings_in(before) {
    not intents.has(at) or lost.has(at) or any moved in openings_in(after) {
      followed.get(moved) == intents.get(at)
        and (splice.follow(at) == moved or are_twins_at(were, are, at, moved))
    }
  }
}

// A stub is an opening mark with no words of its own, though it may have run into the next line.
fn is_stub(quote: Excerpt, text: Str) -> Bool {
  opening = text[quote.at..].first_chars(1)
  quote.words.is_blank() or text[quote.at + opening.size..].trim_start().starts_with(opening)
}

fn openings_in(text: Str) -> List<Int> {
  quotations_touching(text, Span { start: 0, end: text.size }).map(quote => quote.at)
}

// Takes each intent to the line that has its words, or else to where its opening mark has gone.
fn carry(intents: Intents, splice: Splice, origins: Map<Int, Int>, edit followed: Intents) {
  claim every at, meant in intents {
    if (every _, origin in origins { origin != at })
        and splice.follow(at) is some(moved)
        and not origins.has(moved) {
      followed.get(moved) == meant
    }
  }

  claim every at, origin in origins {
    not intents.has(origin) or followed.get(at) == intents.get(origin)
  }

  claim every at, meant in followed {
    (old followed).get(at) == meant or has_source(intents, splice, origins, at, meant)
  }

  matched = Set.of(origins.values())
  for at, meant in intents {
    invariant every done, declared in intents {
      if not _rest.has(done)
          and not matched.has(done)
          and splice.follow(done) is some(moved)
          and not origins.has(moved) {
        followed.get(moved) == declared
      }
    }

    invariant every to, given in followed {
      (old followed).get(to) == given or has_source(intents, splice, origins, to, given)
    }

    if not matched.has(at) and splice.follow(at) is some(moved) and not origins.has(moved) {
      followed[moved] = meant
    }
  }

  for at, origin in origins {
    invariant every from, declared in intents {
      if not matched.has(from) and splice.follow(from) is some(moved) and not origins.has(moved) {
        followed.get(moved) == declared
      }
    }

    invariant every to, from in origins {
      _rest.has(to) or not intents.has(from) or followed.get(to) == intents.get(from)
    }

    invariant every to, given in followed {
      (old followed).get(to) == given or has_source(intents, splice, origins, to, given)
    }

    followed[at] = intents.get(origin) else continue
  }
}

spec fn has_source(
  intents: Intents,
  splice: Splice,
  origins: Map<Int, Int>,
  at: Int,
  meant: Meant,
) -> Bool {
  if origins.get(at) is some(origin) { return intents.get(origin) == meant }
  any from, declared in intents { declared == meant and splice.follow(from) == at }
}

pub spec fn place_if_untouched(before: Str, after: Str, splice: Splice, at: Int) -> Int? {
  if at >= before.size { return none }
  if at >= splice.removed.end { return at + splice.inserted.end - splice.removed.end }
  is_in_earlier_text_line = any between in at + 1..splice.removed.start {
    before.bytes.get(between) == '\n' and after.bytes.get(between) == '\n'
  }

  if is_in_earlier_text_line { at } else { none }
}

// Whether the line's old words are now another line's, or its new words were another line's.
spec fn has_rival(were: [Excerpt], are: [Excerpt], at: Int, moved: Int) -> Bool {
  any was in were {
    any now in are {
      was.words == now.words and (was.at == at) != (now.at == moved)
    }
  }
}

fn restore(cuttings: [Cutting], pasted: [Excerpt]) -> Intents {
  claim every at, meant in result {
    any quote in pasted {
      quote.at == at and cuttings.has(Cutting { words: quote.words, meant })
    }
  }

  var restored = Map<Int, Meant>()
  if pasted.is_empty() { return restored }

  for change in diff.items(cuttings.map(cutting => copy cutting.words), words_of(pasted)) {
    if change is :same(from, to)
        and cuttings[from].words == pasted[to].words
        and cuttings[from].meant is some(meant) {
      restored[pasted[to].at] = meant
    }
  }

  restored
}
