// Whom the novelist meant by each line, and how that stays with the line as she rewrites.
import diff
import json { Json }
import ../prose/quotations
import ../prose/span { Span }
import ./cast { CharacterId }
import ./splice { Splice }

// `no_one` is for a line that's anonymous on purpose, such as a voice in a crowd.
pub type Meant = character(CharacterId) | no_one
pub Meant is Json

// The key is the position of a quotation's opening mark.
pub type Intents = Map<Int, Meant>

// A quotation that an edit removed. If it's pasted back, its intent comes with it.
pub data Cutting { words: Text, meant: Meant? }

// A stub is an opening mark with no words of its own, though it may have run into the next line.
type Quoted { at: Int, words: Text, is_stub: Bool }

// An intent follows its opening mark. Within the edit itself it follows its words, so that it
// survives a whole revised chapter being pasted over the old one.
pub fn follow(
  intents: Intents,
  before: Str,
  after: Str,
  splice: Splice,
  edit cuttings: List<Cutting>,
) -> Intents {
  old_quotes = quotations_touching(before, splice.removed)
  new_quotes = quotations_touching(after, splice.inserted)

  origins = origins_of(old_quotes, new_quotes)
  matched = Set.of(origins.values())

  // Every new line begins as a stub, so a stub's cutting would be restored to them all.
  cut = old_quotes
    .filter(quote => splice.removed.has(quote.at) and not matched.has(quote.at) and not quote.is_stub)
    .map(quote => Cutting { words: quote.words, meant: intents.get(quote.at) })
  if not cut.is_empty() { cuttings = cut }

  pasted = new_quotes.filter(quote => splice.inserted.has(quote.at) and not origins.has(quote.at))
  var followed = restore(cuttings, pasted)
  for at, meant in intents {
    if not matched.has(at) and splice.follow(at) is some(moved) and not origins.has(moved) { followed[moved] = meant }
  }

  for at, origin in origins { followed[at] = intents.get(origin) else continue }
  followed
}

// For each new quotation that has an old one's words, where that one was.
fn origins_of(old_quotes: [Quoted], new_quotes: [Quoted]) -> Map<Int, Int> {
  var origins = Map<Int, Int>()
  for change in diff.items(words_of(old_quotes), words_of(new_quotes)) {
    if change is :same(from, to) { origins[new_quotes[to].at] = old_quotes[from].at }
  }

  // A diff finds only those that kept their order.
  in_order = Set.of(origins.values())
  var spare = Map<Text, Int>()
  for quote in old_quotes {
    if not in_order.has(quote.at) and not spare.has(quote.words) { spare[quote.words] = quote.at }
  }

  for quote in new_quotes {
    if not origins.has(quote.at) and spare.swap_remove(quote.words) is some(origin) { origins[quote.at] = origin }
  }

  origins
}

fn restore(cuttings: [Cutting], pasted: [Quoted]) -> Intents {
  var restored = Map<Int, Meant>()
  if pasted.is_empty() { return restored }

  for change in diff.items(cuttings.map(cutting => copy cutting.words), words_of(pasted)) {
    if change is :same(from, to) and cuttings[from].meant is some(meant) {
      restored[pasted[to].at] = meant
    }
  }

  restored
}

fn words_of(quotes: [Quoted]) -> List<Text> { quotes.map(quote => quote.words) }

fn quotations_touching(text: Str, edited: Span) -> List<Quoted> {
  var found = List<Quoted>()
  var start = (text[..edited.start].bytes.find_last('\n') else -1) + 1
  for paragraph in text[start..].split('\n') {
    if start > edited.end { break }
    for quotation in quotations.find(paragraph) {
      span = quotation.span.moved_by(start)
      if span.start < edited.end and edited.start < span.end {
        words = quotation.words.cut_from(paragraph)
        mark = paragraph[quotation.span.start..quotation.words.start]
        is_stub = words.is_blank() or words.trim().starts_with(mark)
        found.push(Quoted { at: span.start, words, is_stub })
      }
    }

    start += paragraph.size + 1
  }

  found
}
