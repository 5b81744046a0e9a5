// The speakers whom the tags name and the cast doesn't, so that a pasted chapter can cast itself.
import ../reader/reading { Line }
import ../reader/verdict { unlisted_narrator }
import ../story/cast { Character }

// The busiest come first.
pub fn strangers_in(lines: [Line]) -> List<Text> {
  var counts = Map<Text, Int>()
  for line in lines {
    if line.verdict is :unclear(:stranger(name)) { counts.get_or_insert(name, 0) += 1 }
  }

  counts.keys().sorted_by(name => -counts[name])
}

pub fn is_narrator(stranger: Str) -> Bool { stranger == unlisted_narrator }

// The character, changed so that the stranger's lines are theirs.
pub fn identified_with(character: Character, stranger: Str) -> Character {
  if is_narrator(stranger) { return Character { ..character, pronoun: :narrator } }
  Character { ..character, other_names: character.other_names + ["{stranger}"] }
}
