// All that the novelist has written and said, which is what gets saved.
import json { Json }
import ./cast { Character, CharacterId, Pronoun, spare_tint }
import ./following
import ./intents { Cutting, Intents, Meant }
import ./scene_marks { Person, Presence, SceneMark }
import ./scene_spans { ends_of, scene_at, scenes_of }
import ./splice { Splice }

pub type Manuscript {
  pub readonly title: Text,
  pub readonly text: Text,
  pub readonly cast: List<Character> = [],
  pub readonly intents: Intents = Map(),
  // An earlier scene's come first, even once it has been joined to the next.
  pub readonly marks: List<SceneMark> = [],
}
  // No line is ever meant for someone who isn't in the cast.
  // allow(slow-guard): the inner loop is over a cast, which is small.
  claim every _, meant in @intents { is_possible(meant, @cast) }
  // Nor is any mark about one.
  // allow(slow-guard): the same.
  claim every mark in @marks { is_known(mark.person, @cast) }

pub Manuscript is Json

fn is_possible(meant: Meant, characters: [Character]) -> Bool {
  :character(id) = meant else return true
  characters.any(character => character.id == id)
}

fn is_known(person: Person, characters: [Character]) -> Bool {
  :character(id) = person else return true
  characters.any(character => character.id == id)
}

pub fn Manuscript.new(title: Str, text: Str, characters: [Character]) -> Manuscript {
  Manuscript { title, text, cast: characters }
}

pub fn Manuscript.character(self, id: CharacterId) -> read Character? {
  @cast.first_where(character => character.id == id)
}

// A character who isn't in the cast yet, with an id and a tint to spare.
pub fn Manuscript.newcomer(self, name: Str, pronoun: Pronoun) -> Character {
  id = (@cast.map(character => character.id).max() else 0) + 1
  Character { id, name, pronoun, tint: spare_tint(@cast) }
}

pub fn Manuscript.shown_title(self) -> Text {
  if @title.is_blank() { "Untitled" } else { @title.trim() }
}

pub fn Manuscript.retitle(edit self, title: Str) { @title = title }

// Returns the marks that the edit drops.
pub fn Manuscript.rewrite(
  edit self,
  text: Str,
  splice: Splice,
  edit cuttings: List<Cutting>,
) -> List<SceneMark> {
  require splice.removed.end <= @text.size and splice.inserted.end <= text.size

  claim @text == text and @cast == old @cast
  claim every at, meant in old @intents {
    if intents.place_if_untouched(old @text, text, splice, at) is some(moved) {
      @intents.get(moved) == meant
    }
  }

  var followed = intents.follow(@intents, @text, text, splice, edit cuttings)

  // A cutting's speaker may have been removed before it was pasted.
  followed.retain((_, meant) => is_possible(meant, @cast))
  marks = following.follow(@marks, @text, text, splice)
  (@intents, @marks) = (followed, marks.kept)
  @text = text
  marks.dropped
}

// Says whom the quotation that opens at a position is meant for. None takes that back.
pub fn Manuscript.declare(edit self, at: Int, meant: Meant?) {
  // A reading is made from these alone, so saying what she meant can't sway the reader.
  claim @text == old @text and @cast == old @cast and @marks == old @marks

  // It's that line's, and no other line's changes.
  claim if meant is some(chosen) and not is_possible(chosen, @cast) {
    @intents == old @intents
  } else {
    @intents.get(at) == meant
  }

  claim every other: Int {
    other == at or @intents.get(other) == (old @intents).get(other)
  }

  match meant {
    some(chosen) => if is_possible(chosen, @cast) { @intents[at] = chosen }
    none => _ = @intents.swap_remove(at)
  }
}

// Marks someone in the scene that has a position, or clears their mark there. A scene with no words
// can't be marked.
pub fn Manuscript.mark(edit self, at: Int, person: Person, presence: Presence?) {
  claim @text == old @text and @cast == old @cast and @intents == old @intents

  scenes = scenes_of(@text)
  scene = scenes.get(scene_at(scenes, at)) else return
  @marks.retain(mark => mark.person != person or not scene.whole.has(mark.at))

  // It's tied to a word, since blank space may outlast its scene.
  body = scene.body else return
  place = ends_of(@text, body.start, min(at + 1, body.end))?.1 else body.start
  if presence is some(chosen) { @add_mark(SceneMark { at: place, person, presence: chosen }) }
}

pub fn Manuscript.add_mark(edit self, mark: SceneMark) {
  claim @text == old @text and @cast == old @cast and identical(@intents, old @intents)

  if is_known(mark.person, @cast) {
    @marks.insert(@marks.find_where(other => other.at > mark.at) else @marks.size, mark)
  }
}

// Adds a character, or replaces the one with the same id.
pub fn Manuscript.put_character(edit self, character: Character) {
  claim @text == old @text and @intents == old @intents and @marks == old @marks
  claim @cast.has(character)
  claim every other in old @cast { other.id == character.id or @cast.has(other) }

  match @cast.find_where(other => other.id == character.id) {
    some(index) => @cast[index] = character
    none => @cast.push(character)
  }
}

pub fn Manuscript.remove_character(edit self, id: CharacterId) {
  claim @text == old @text
  claim every character in old @cast { @cast.has(character) == (character.id != id) }
  claim every at, meant in old @intents { meant == :character(id) or @intents.get(at) == meant }
  claim @marks == (old @marks).filter(mark => mark.person != :character(id))

  @intents.retain((_, meant) => meant != :character(id))
  @marks.retain(mark => mark.person != :character(id))
  @cast.retain(character => character.id != id)
}
