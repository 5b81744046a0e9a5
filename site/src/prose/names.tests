import ../fixtures { players }

fn found(text: Str, cast: [Character] = players) -> List<Text> {
  Names(cast)
    .recognize(tokenize_all(text))
    .filter_map(token => { some("{token.span.cut_from(text)}={try token.character}") })
}

test "a character is found by a whole name, a part of it, or another name" {
  expect found("Ruth Avery, Ruth, Avery and Ruthie’s dog")
    == ["Ruth Avery=1", "Ruth=1", "Avery=1", "Ruthie=1"]
  expect found("The old woman, Mrs Pell, was Aunt Ida.")
    == ["The old woman=3", "Mrs Pell=3", "Aunt Ida=3"]
}

test "a title that doesn't suit a character names somebody else" {
  expect found("Mr. Pell met Miss Avery and Mr. Avery.") == ["Miss Avery=1"]
}

test "a part of a name is still hers before a capital that isn't a surname" {
  expect found("Ruth {each("I", "I’d", "SAID", "Tom", "Mr. Voss")}")[0] == "Ruth=1"
}

test "a name needs its capital" { expect found("a tom cat") == [] }

test "a surname that two people share is neither's" {
  cast = players + [Character { id: 5, name: "Sam Avery", pronoun: :he }]
  expect found("Avery, Sam and Ruth", cast: cast) == ["Sam=5", "Ruth=1"]
}
