// Recognizes the cast by their names, and by the parts of a name that only one of them has.
import ../story/cast { Character, CharacterId, Pronoun }
import ../story/scene_marks { Person }
import ./tokens { Token, tokenize_all }
import ./vocabulary {
  hearing_verbs, is_link, may_be_verb, opens_clause, speech_verbs, takes_object, witness_verbs,
}

// Each list of names is filed under its first word, with the longest first. No sentence is taken
// to be about those who are `ignored`.
pub type Names {
  by_first_word: Map<Text, List<Name>>,
  cast: List<Character>,
  pub readonly ignored: List<Person> = [],
}

type Name { words: List<Token>, owner: CharacterId, is_part: Bool = false }

pub fn Names.new(cast: [Character]) -> Names {
  whole = cast.flat_map(whole_names)
  parts = whole.flat_map(parts_of)
  unshared = parts.filter(part => not is_shared(part, whole) and not is_shared(part, parts))

  var by_first_word = Map<Text, List<Name>>()
  for name in (whole + unshared).sorted_by(name => -name.words.size) {
    first = name.words.first() else continue
    by_first_word.get_or_insert(first.word, []).push(name)
  }

  Names { by_first_word, cast }
}

pub fn Names.ignore(edit self, people: [Person]) { @ignored = people }

pub fn Names.everyone(self) -> List<CharacterId> { @cast.map(character => character.id) }

// Everyone whom a pronoun could stand for.
pub fn Names.going_by(self, pronoun: Pronoun) -> List<CharacterId> {
  @cast.filter(character => character.pronoun == pronoun).map(character => character.id)
}

// Makes the two changes to plain tokens that depend on the cast. The words of each name become one
// token that says whose it is. And outside those names, an initial gives back a period that ends
// its sentence.
pub fn Names.recognize(self, tokens: [Token]) -> List<Token> {
  var found = List<Token>(), at = 0
  while at < tokens.size {
    // "Mr. Pell" is nobody's name when only Mrs. Pell is listed.
    follows_title =
      found.last() is some(last) and last.shape == :capitalized and is_title(last.word)
    if not follows_title and @leading_name(tokens[at..]) is some((owner, size)) {
      span = tokens[at].span.through(tokens[at + size - 1].span)
      found.push(Token { span, word: "", shape: :capitalized, character: owner })
      at += size
    } else if @hides_full_stop(tokens, at) {
      found += tokens[at].parted_from_period()
      at += 1
    } else {
      found.push(tokens[at])
      at += 1
    }
  }

  found
}

// Whether the period that was taken for an abbreviation's ends a sentence, as it does in "no plan
// B. Ida said" and "Baker St. Ida said", but not in "J. Avery said" or "at St. Ida’s".
fn Names.hides_full_stop(self, tokens: [Token], at: Int) -> Bool {
  if at == 0 or not tokens[at].has_period { return false }
  (previous, next) = (tokens[at - 1], tokens.get(at + 1) else return false)
  is_street = tokens[at].word == "st" and may_be_name(previous)
  if not is_street and not tokens[at].is_initial() { return false }
  if next.shape != :capitalized or next.is_initial() or speech_verbs.has(previous.word) {
    return false
  }

  if is_title(next.word) or not may_be_name(next) { return true }

  // A first name needs one sign that it begins a sentence, and any other name needs both.
  has_verb = tokens.get(at + 2) is some(verb) and verb.shape == :lower and may_be_verb(verb.word)
  is_set_apart = not leads_up_to_name(previous)
  if @by_first_word.get(next.word) is some(names) and names.any(name => not name.is_part) {
    has_verb or is_set_apart
  } else {
    has_verb and is_set_apart and previous.shape == :lower
  }
}

fn leads_up_to_name(token: Token) -> Bool {
  word = token.word
  token.is_initial()
    or is_link(word)
    or opens_clause(word)
    or takes_object(word)
    or hearing_verbs.has(word)
    or witness_verbs.has(word)
}

// Whose name the tokens begin with, and how many of them it takes.
fn Names.leading_name(self, tokens: [Token]) -> (CharacterId, Int)? {
  if tokens[0].shape == :capitalized and is_title(tokens[0].word) {
    if @listed_name(tokens) is some((owner, size)) and size > 1 { return (owner, size) }
    if @listed_name(tokens[1..]) is some((owner, size)) and @suits(tokens[0].word, owner) {
      return (owner, size + 1)
    }
  }

  @listed_name(tokens)
}

fn Names.listed_name(self, tokens: [Token]) -> (CharacterId, Int)? {
  first = try tokens.first()
  names = try @by_first_word.get(first.word)
  name = try names.first_where(name => name.begins(tokens))

  // "Ruth Baker" isn't Ruth Avery.
  if name.is_part and tokens.get(1) is some(next) and @may_be_surname(next) { return none }
  (name.owner, name.words.size)
}

fn Names.may_be_surname(self, token: Token) -> Bool {
  may_be_name(token) and not is_title(token.word) and not @by_first_word.has(token.word)
}

// A capital may only begin a sentence, so this goes by whether the word is surely something else.
pub fn may_be_name(token: Token) -> Bool {
  token.shape == :capitalized
    and may_be_verb(token.word.cut('\'').0)
    and not speech_verbs.has(token.word)
}

fn Names.suits(self, title: Str, owner: CharacterId) -> Bool {
  if mens_titles.has(title) { return not @going_by(:she).has(owner) }
  not (womens_titles.has(title) and @going_by(:he).has(owner))
}

// A capital in a name has to be in the text too, so that Will isn't found in "I will".
fn Name.begins(self, tokens: [Token]) -> Bool {
  if tokens.size < @words.size { return false }
  for at, own in @words {
    needs_capital = own.shape == :capitalized and own.word != "the"
    if tokens[at].word != own.word or (needs_capital and tokens[at].shape == :lower) {
      return false
    }
  }

  true
}

fn whole_names(character: Character) -> List<Name> {
  character.names()
    .map(name => Name { words: tokenize_all(name.trim_suffix(".")), owner: character.id })
}

// "Ruth Avery" is also "Ruth" and "Avery", but "the Old Man" and "Tom’s mother" have no parts.
fn parts_of(name: Name) -> List<Name> {
  if name.words.any(token => token.word is "the" | "'s") { return [] }
  name.words
    .filter(
      token => token.shape == :capitalized and token.word.size > 1 and not is_title(token.word)
    )
    .map(token => Name { words: [token], owner: name.owner, is_part: true })
}

fn is_shared(part: Name, names: [Name]) -> Bool {
  names.any(
    name => name.owner != part.owner
      and name.words.size == 1
      and name.words[0].word == part.words[0].word
  )
}

const mens_titles = ["mr", "sir", "lord", "uncle", "father", "brother", "king"]
const womens_titles = ["mrs", "ms", "miss", "lady", "aunt", "mother", "sister", "madame", "queen"]

const other_titles = [
  "mx", "dr", "doctor", "prof", "professor", "capt", "captain", "sgt", "sergeant", "lt",
  "lieutenant", "col", "colonel", "rev", "inspector", "detective", "officer", "old", "young",
  "little",
]

pub fn is_title(word: Str) -> Bool {
  mens_titles.has(word) or womens_titles.has(word) or other_titles.has(word)
}
