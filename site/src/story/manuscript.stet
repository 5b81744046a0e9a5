// All that the novelist has written and said, which is what gets saved.
import json { Json }
import ./cast { Character, CharacterId, Pronoun, spare_tint }
import ./intents { Cutting, Intents, Meant }
import ./splice { Splice }

pub type Manuscript {
  pub readonly title: Text,
  pub readonly text: Text,
  pub readonly cast: List<Character> = [],
  pub readonly intents: Intents = Map(),
}
  // No line is ever meant for someone who isn't in the cast.
  // allow(slow-guard): the inner loop is over a cast, which is small.
  claim every _, meant in @intents { is_possible(meant, @cast) }

pub Manuscript is Json

fn is_possible(meant: Meant, characters: [Character]) -> Bool {
  :character(id) = meant else return true
  characters.any(character => character.id == id)
}

pub fn Manuscript.new(title: Str, text: Str, characters: [Character]) -> Manuscript {
  Manuscript { title, text, cast: characters }
}

pub fn Manuscript.character(self, id: CharacterId) -> read Character? {
  @cast.first_where(character => character.id == id)
}

// A character who isn't in the cast yet, with an id and a tint to spare.
pub fn Manuscript.newcomer(self, name: Str, pronoun: Pronoun) -> Character {
  id = (@cast.map(character => character.id).max() else 0) + 1
  Character { id, name, pronoun, tint: spare_tint(@cast) }
}

pub fn Manuscript.shown_title(self) -> Text {
  if @title.is_blank() { "Untitled" } else { @title.trim() }
}

pub fn Manuscript.retitle(edit self, title: Str) { @title = title }

pub fn Manuscript.rewrite(edit self, text: Str, splice: Splice, edit cuttings: List<Cutting>) {
  require splice.removed.end <= @text.size and splice.inserted.end <= text.size

  claim @text == text and @cast == old @cast
  claim every at, meant in old @intents {
    if intents.place_if_untouched(old @text, text, splice, at) is some(moved) {
      @intents.get(moved) == meant
    }
  }

  var followed = intents.follow(@intents, @text, text, splice, edit cuttings)

  // A cutting's speaker may have been removed before it was pasted.
  followed.retain((_, meant) => is_possible(meant, @cast))
  @intents = followed
  @text = text
}

// Says whom the quotation that opens at a position is meant for. None takes that back.
pub fn Manuscript.declare(edit self, at: Int, meant: Meant?) {
  // A reading is made from the text and the cast, so saying what she meant can't sway the reader.
  claim @text == old @text and @cast == old @cast

  // It's that line's, and no other line's changes.
  claim if meant is some(chosen) and not is_possible(chosen, @cast) {
    @intents == old @intents
  } else {
    @intents.get(at) == meant
  }

  claim every other: Int {
    other == at or @intents.get(other) == (old @intents).get(other)
  }

  match meant {
    some(chosen) => if is_possible(chosen, @cast) { @intents[at] = chosen }
    none => _ = @intents.swap_remove(at)
  }
}

// Adds a character, or replaces the one with the same id.
pub fn Manuscript.put_character(edit self, character: Character) {
  claim @text == old @text and @intents == old @intents
  claim @cast.has(character)
  claim every other in old @cast { other.id == character.id or @cast.has(other) }

  match @cast.find_where(other => other.id == character.id) {
    some(index) => @cast[index] = character
    none => @cast.push(character)
  }
}

pub fn Manuscript.remove_character(edit self, id: CharacterId) {
  claim @text == old @text
  claim every character in old @cast { @cast.has(character) == (character.id != id) }
  claim every at, meant in old @intents { meant == :character(id) or @intents.get(at) == meant }

  @intents.retain((_, meant) => meant != :character(id))
  @cast.retain(character => character.id != id)
}
