import ../fixtures { players, tom }

fn newcomer(name: Str, pronoun: Pronoun = :they) -> Character { Character { id: 9, name, pronoun } }

test "a name that someone already has is refused, however it's written" {
  expect objection(players, newcomer("TOM")) == :taken("TOM", "Tom")
  expect objection(players, newcomer("Mrs Pell")) == :taken("Mrs Pell", "Ida")
  expect objection(players, Character { ..tom, other_names: ["Ruthie"] })
    == :taken("Ruthie", "Ruth Avery")
}

test "what no tag could hold is refused" {
  name = each("", " ", "she", "I", "“Bo”", "Bo, Jr", "...")
  expect objection(players, newcomer(name)) == :not_a_name(name)
}

test "real names are accepted" {
  expect objection(players, newcomer(each("Zoë", "O’Hara", "Mary-Jo", "Dr. J. Watt", "7"))) is none
  expect objection(players, tom) is none
}

expect objection(players, newcomer("Bo", pronoun: :narrator)) == :second_narrator("Nick")
expect spare_tint([]) == :rose
expect spare_tint(players) == :violet
