// Finds whom a speaker calls by name, as against whom they only talk about.
import unicode
import ../story/cast { CharacterId }
import ./tokens { Token, is_pause_at, word_at }
import ./vocabulary { word_set }

// These often come straight before a name in address, with no comma.
const greetings =
  word_set("oh ah hello hi hey goodbye goodnight dear dearest darling please thanks")

pub fn addressed(speech: [Token]) -> List<CharacterId> {
  var found = List<CharacterId>()
  for at, token in speech {
    character = token.character else continue
    if is_set_off(speech, at) and not is_in_list(speech, at) and not is_answer(speech, at) {
      found.push(character)
    }
  }

  found
}

// Whether a name in address is all that's said.
pub fn is_lone_call(speech: [Token]) -> Bool {
  speech.count(token => not token.is_punctuation()) == 1 and not addressed(speech).is_empty()
}

pub fn is_question(words: Str) -> Bool {
  unicode
    .split_suffix_where(words, char => char == '_' or not unicode.is_word_char(char)).1
    .has('?')
}

fn is_set_off(speech: [Token], at: Int) -> Bool {
  (is_pause_at(speech, at - 1) or greetings.has(word_at(speech, at - 1)))
    and is_pause_at(speech, at + 1)
}

// As in "I saw Ruth, Tom, and Ida."
fn is_in_list(speech: [Token], at: Int) -> Bool {
  at >= 2 and speech[at - 1].word == "," and speech[at - 2].character is not none
}

// "Tom?" calls to him, but "Tom." may just as well answer "Who did it?"
fn is_answer(speech: [Token], at: Int) -> Bool {
  at == 0 and speech.size == 2 and speech[1].word == "."
}
