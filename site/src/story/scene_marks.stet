// The novelist's corrections to who's in a scene.
import json { Json }
import ../prose/span { Span }
import ./cast { CharacterId }

// `someone_else` is everyone outside the cast.
pub type Person = character(CharacterId) | someone_else

pub table Presence | label: Str {
  from_the_start   | "There from the start"
  absent           | "Not in this scene"
}

// A mark belongs to the scene that has the position `at`, which is where she made it.
pub data SceneMark { at: Int, person: Person, presence: Presence }

pub Person is Json
pub Presence is Json
pub SceneMark is Json

// The marks that hold in one scene.
pub type Corrections = Map<Person, Presence>

// Joined scenes' marks may clash, and then the one that's first in the list wins.
pub fn corrections_in(marks: [SceneMark], scene: Span) -> Corrections {
  first_of_each(marks.filter(mark => scene.has(mark.at)))
}

pub fn first_of_each(marks: [SceneMark]) -> Corrections {
  claim every person, _ in result {
    any mark in marks { mark.person == person }
  }

  claim every at, mark in marks {
    result.get(mark.person) == mark.presence
      or any earlier in 0..at { marks[earlier].person == mark.person }
  }

  var found = Map<Person, Presence>()
  for mark in marks {
    if not found.has(mark.person) { found[mark.person] = mark.presence }
  }

  found
}
