fn count_in(text: Str) -> Int { paragraphs_of(text).size }

test "a mark closes a quotation from the line above only if it stands where a closing one would" {
  expect count_in("\"Roses,\n{each(`blue," he said`, `*blue*"`, `blue, " said Tom`, `" said Tom`)}")
    == 1
  expect count_in(
    "\"Roses,\n{each(`"`, `"...so,"`, `*"...so,"*`, `He was 6" tall.`, `Tom said, "So`)}"
  ) == 2
}

test "a single mark on a later line closes only after punctuation" {
  expect count_in("‘Roses,\n{each("blue,’", "the boys’ aren’t blue!’", "get ’em—’")}") == 1
  expect count_in("‘Roses,\n{each("The boys’ coats.", "He was goin’.", "‘So,’")}") == 2
}

test "a line is joined by how its own paragraph's marks pair off, and not by its neighbors'" {
  expect count_in("»né\n’né»'\n“‘") == 3
  expect paragraphs_of("‘né‘“\n«“«\n*‘\n»").last() == "»"
}

const scraps = [
  "“", "”", "\"", "‘", "’", "'", "«", "»", "\n", "\n", "\n", " ", "né", "em", ",", "*", "2", "Part",
]

test "lines are joined only inside a quotation, and never over a blank line or a break" (
  picks: List<u8>,
) {
  text = picks.map(pick => scraps[Int(pick) % scraps.size]).join("")
  for paragraph in paragraphs_of(text) {
    if not paragraph.has('\n') { continue }

    found = quotations.find(paragraph)
    for at, byte in paragraph.bytes {
      expect byte != '\n' or found.any(quotation => quotation.words.has(at))
    }

    for line in paragraph.split('\n') { expect not line.is_blank() and not is_scene_break(line) }
  }
}
