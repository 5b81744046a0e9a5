import ./reader/clues { Subject }
import ./story/cast { Character }

pub const ruth = Character { id: 1, name: "Ruth Avery", pronoun: :she, other_names: ["Ruthie"] }
pub const tom = Character { id: 2, name: "Tom", pronoun: :he, tint: :sky }

pub const ida = Character {
  id: 3,
  name: "Ida",
  pronoun: :she,
  other_names: ["Mrs. Pell", "the old woman"],
  tint: :amber,
}

pub const nick = Character { id: 4, name: "Nick", pronoun: :narrator, tint: :fern }

pub const players: List<Character> = [ruth, tom, ida, nick]

pub fn first_name(id: Int) -> Text { players[id - 1].name.cut(' ').0 }

pub fn describe(subject: Subject?) -> Text {
  match (subject else return "-") {
    :named(id) => first_name(id)
    :pronoun(fits) => "{fits.map(first_name).join(" or ")}?"
    :stranger(name) => "<{name}>"
    :several => "several"
  }
}
