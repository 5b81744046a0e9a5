// Whom the novelist meant by each line, and how that stays with the line as she rewrites.
import diff
import json { Json }
import ../prose/quotations
import ../prose/span { Span }
import ./cast { CharacterId }
import ./splice { Splice }

// `no_one` is for a line that's anonymous on purpose, such as a voice in a crowd.
pub type Meant = character(CharacterId) | no_one
pub Meant is Json

// The key is the position of a quotation's opening mark.
pub type Intents = Map<Int, Meant>

// A quotation that an edit removed. If it's pasted back, its intent comes with it.
pub data Cutting { words: Text, meant: Meant? }

type Quoted { at: Int, words: Text }

// An intent follows its opening mark. Within the edit itself it follows its words, so that it
// survives a whole revised chapter being pasted over the old one.
pub fn follow(
  intents: Intents,
  before: Str,
  after: Str,
  splice: Splice,
  edit cuttings: List<Cutting>,
) -> Intents {
  old_quotes = quotations_touching(before, splice.removed)
  new_quotes = quotations_touching(after, splice.inserted)

  var unmatched = copy intents, matched = Map<Int, Meant?>()
  var cut = List<Cutting>(), pasted = List<Quoted>()
  for change in diff.items(words_of(old_quotes), words_of(new_quotes)) {
    match change {
      :same(from, to) => matched[new_quotes[to].at] = unmatched.swap_remove(old_quotes[from].at)
      :removed(from) => if splice.removed.has(old_quotes[from].at) {
        cut.push(Cutting { words: old_quotes[from].words, meant: intents.get(old_quotes[from].at) })
      }
      :added(to) => if splice.inserted.has(new_quotes[to].at) { pasted.push(new_quotes[to]) }
    }
  }

  if not cut.is_empty() { cuttings = cut }
  var followed = restore(cuttings, pasted)
  for at, meant in unmatched {
    if splice.follow(at) is some(moved) and not matched.has(moved) { followed[moved] = meant }
  }

  for at, meant in matched { followed[at] = meant else continue }
  followed
}

fn restore(cuttings: [Cutting], pasted: [Quoted]) -> Intents {
  var restored = Map<Int, Meant>()
  if pasted.is_empty() { return restored }

  for change in diff.items(cuttings.map(cutting => copy cutting.words), words_of(pasted)) {
    if change is :same(from, to) and cuttings[from].meant is some(meant) {
      restored[pasted[to].at] = meant
    }
  }

  restored
}

fn words_of(quotes: [Quoted]) -> List<Text> { quotes.map(quote => quote.words) }

fn quotations_touching(text: Str, edited: Span) -> List<Quoted> {
  var found = List<Quoted>()
  var start = (text[..edited.start].bytes.find_last('\n') else -1) + 1
  for paragraph in text[start..].split('\n') {
    if start > edited.end { break }
    for quotation in quotations.find(paragraph) {
      span = quotation.span.moved_by(start)
      if span.start < edited.end and edited.start < span.end {
        found.push(Quoted { at: span.start, words: quotation.words.cut_from(paragraph) })
      }
    }

    start += paragraph.size + 1
  }

  found
}
