// The chapter that a first visit opens on. It has one of each kind of trouble.
import ./cast { Character }
import ./manuscript { Manuscript }

const text: Str = embed "sample.txt"

const ruth = Character { id: 1, name: "Ruth", pronoun: :she, tint: :rose }
const tom = Character { id: 2, name: "Tom", pronoun: :he, tint: :sky }

const ida = Character {
  id: 3,
  name: "Ida",
  pronoun: :she,
  other_names: ["Mrs. Pell"],
  tint: :amber,
}

pub fn chapter() -> Manuscript {
  var manuscript = Manuscript("The Piano", text, [ruth, tom, ida])
  manuscript.declare(position_of("“Tuesday was the funeral."), :character(ruth.id))
  manuscript.declare(position_of("“You never even rang"), :character(tom.id))
  manuscript
}

fn position_of(line: Str) -> Int {
  text.bytes.find_bytes(line) else panic("the sample has the line")
}
