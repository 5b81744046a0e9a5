// How one character talks, as against everyone else.
import ../prose/names { Names }
import ../prose/tokens { Token, possessive, tokenize_all }
import ../prose/vocabulary { determiners, is_link, objects, word_set }
import ../story/cast { CharacterId }
import ./review { Note }

pub data Portrait { word_count: Int, questions: Int, favorites: List<Favorite> }

// `elsewhere` is how often the word is in anyone else's line.
pub data Favorite { key word: Text, uses: Int, elsewhere: Int }

const most_favorites = 12

// Everybody says these, so they tell nobody apart.
const common_words = word_set("""
  all am any are aren't be been can can't could did didn't do does doesn't don't get go got had has
  have haven't he here how i i'd i'll i'm i've is isn't it its no not she there these they this
  those was wasn't we we're were what where which why will won't would yes you'd you'll you're
  you've
  """)

pub fn lines_of(character: CharacterId, notes: [Note]) -> List<Note> {
  // A character has every line that was meant for them, and none that was meant for anyone else.
  claim every note in notes {
    if note.meant == :character(character) { result.has(note) }
  }

  claim every note in result { note.meant is none or note.meant == :character(character) }

  // Of the rest, they have just those that a reader gives them.
  claim every note in notes {
    if note.meant is none {
      result.has(note) == (note.line.verdict.speaker() == character)
    }
  }

  notes.filter(note => note.owner() == character)
}

pub fn portrait_of(character: CharacterId, notes: [Note], names: Names) -> Portrait {
  var own = Tally {}, others = Tally {}
  for note in notes {
    owner = note.owner() else continue
    edit tally = if owner == character { own } else { others }
    tally.add(note.line.words, names)
  }

  Portrait {
    word_count: own.word_count,
    questions: own.questions,
    favorites: favorites(own, others),
  }
}

pub fn says(note: Note, word: Str, names: Names) -> Bool {
  names.recognize(tokenize_all(note.line.words)).any(token => token.word == word)
}

type Tally { word_count: Int = 0, questions: Int = 0, uses: Map<Text, Int> = Map() }

fn Tally.add(edit self, speech: Str, names: Names) {
  spoken = tokenize_all(speech)
  @word_count += spoken.count(is_word)
  if speech.has('?') { @questions += 1 }
  for token in names.recognize(spoken) {
    if is_word(token) and token.character is none { @uses.get_or_insert(token.word, 0) += 1 }
  }
}

fn is_word(token: Token) -> Bool { not token.is_punctuation() and token.word != possessive }

// A favorite is said at least twice, and is a larger share of this person's words than of the
// others'. They're ranked by their uses, weighted by how many of all its uses those are.
fn favorites(own: Tally, others: Tally) -> List<Favorite> {
  var found = List<Favorite>()
  for word, uses in own.uses {
    elsewhere = others.uses.get(word) else 0
    stands_out = elsewhere == 0 or uses * others.word_count > elsewhere * own.word_count
    if uses >= 2 and stands_out and not is_common(word) {
      found.push(Favorite { word, uses, elsewhere })
    }
  }

  found.sort_by(it => (-(1000 * it.uses * it.uses / (it.uses + it.elsewhere)), it.word[..]))
  found.truncate(most_favorites)
  found
}

fn is_common(word: Str) -> Bool {
  common_words.has(word) or determiners.has(word) or objects.has(word) or is_link(word)
}
