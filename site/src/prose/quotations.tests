fn quoted(paragraph: Str) -> List<Text> {
  find(paragraph).map(quotation => "{quotation.words.cut_from(paragraph)}")
}

test "each kind of quotation mark is found" {
  expect quoted("“No,” said Ruth. “Never.”") == ["No,", "Never."]
  expect quoted(`"No," said Ruth. "Never."`) == ["No,", "Never."]
  expect quoted("‘No,’ said Ruth. 'Never.'") == ["No,", "Never."]
  expect quoted("«Non», said Ruth.") == ["Non"]
  expect quoted(`“Mixed," said Ruth.`) == ["Mixed,"]
}

test "apostrophes and inches open nothing" {
  expect quoted(`Ruth's 6" nails, the boys' coats, and all of 'em from the '90s.`) == []
}

test "apostrophes close nothing" {
  expect quoted("‘Don’t take the boys’ coats,’ she said.") == ["Don’t take the boys’ coats,"]
  expect quoted("'I'm goin' to get 'em,' he said.") == ["I'm goin' to get 'em,"]
  expect quoted("The ‘cure’ failed. ‘Pity,’ he said.") == ["cure", "Pity,"]
}

test "a quotation inside another belongs to the outer one" {
  expect quoted("“He said ‘go,’ so I went.”") == ["He said ‘go,’ so I went."]
  expect quoted("‘He said “go,” so I went.’") == ["He said “go,” so I went."]
}

test "a quotation that isn't closed runs to the end of its paragraph" {
  expect quoted("“It began in May.") == ["It began in May."]
  expect quoted("Tom said, ‘It began in May.") == ["It began in May."]
  expect find("“One.” “Two.").map(quotation => quotation.is_closed()) == [true, false]
}

table Scrap    | text: Str {
  left         | "“"
  right        | "”"
  straight     | "\""
  left_single  | "‘"
  right_single | "’"
  apostrophe   | "'"
  word         | "né"
  space        | " "
  comma        | ","
}

test "quotations never overlap, and no opening double mark is left out" (scraps: List<Scrap>) {
  paragraph = scraps.map(scrap => scrap.text).join("")
  found = find(paragraph)
  for i in 1..found.size { expect found[i - 1].span.end <= found[i].span.start }
  for (at, char) in unicode.char_indices(paragraph) {
    if char == '“' { expect found.any(quotation => quotation.span.has(at)) }
  }
}

test "a speech may begin with a word that could have lost a letter" {
  expect quoted("‘Wait,’ said Tom, ‘till I come back.’") == ["Wait,", "till I come back."]
}

test "a mark that a word processor turned the wrong way after a dash still counts" {
  expect quoted("“Wait—“ said Tom.") == ["Wait—"]
  expect quoted("“I think”—she paused—”it’s late.”") == ["I think", "it’s late."]
}

test "double marks inside double marks don't end the speech" {
  expect quoted(`“He said "go" to me,” said Tom.`) == [`He said "go" to me,`]
}

// As a word processor does, this curls each mark by what comes before it, and may misjudge a dash.
fn curled(typed: Str, opens_after_dash: Bool) -> Text {
  var written = ""
  for char in typed.chars {
    opens =
      written.is_empty() or written.ends_with(" ") or (opens_after_dash and written.ends_with("—"))
    written.push_char(match char {
      '"' => if opens { '“' } else { '”' }
      '\'' => if opens { '‘' } else { '’' }
      else => char
    })
  }

  written
}

fn straightened(text: Str) -> Text {
  text.replace("“", "\"").replace("”", "\"").replace("‘", "'").replace("’", "'")
}

test "two speeches are found whole, whatever they say and however their marks are curled" {
  speeches = ["No,", "Wait—", "Don't get 'em.", "80s music?", `He said "go" to me.`]
    + elisions.map(word => "{word} it is.")
  delimiter = each("\"", "'")
  between = each(" said Tom, ", "—she paused—", " He got 'em, 'cause he could. ")
  for first in speeches {
    for second in speeches {
      typed = "{delimiter}{first}{delimiter}{between}{delimiter}{second}{delimiter}"
      for paragraph in [copy typed, curled(typed, true), curled(typed, false)] {
        expect quoted(paragraph).map(straightened) == [first, second]
      }
    }
  }
}
