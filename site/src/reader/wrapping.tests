// A quotation that runs over line breaks, as it does in verse and in wrapped text.
import unicode
import ../fixtures { Beat, story_of }
import ./helpers { heard, on_ruths_turn, picked }

const speeches_to_wrap = [
  "“I don’t know, Tom, where the boys’ coats are,” said Ida. “Ask at the inn.”",
  "\"Well, he said 'go home' to me.\" Tom sat. \"So I went, Ruth.\"",
  "Ruth said, ‘The boys’ coats aren’t here, and I’m goin’ to get ’em.’",
  "'Don't get 'em, he says, \"or else\" he says,' Tom went on.",
  "«Non, pas du tout», said Ida, «not at all.»",
  "“Wait for me—“ said Tom.",
]

test "a quotation that runs over line breaks is one speech, and takes one turn" {
  (left, right) = each(("“", "”"), ("\"", "\""), ("‘", "’"), ("'", "'"), ("«", "»"))
  verse = "Roses are red,\nviolets are blue"
  expect on_ruths_turn("{left}{verse},{right} said Tom.\n“E.”").script()
    == ["Tom: {verse},", "Ruth: E."]
  expect on_ruths_turn("{left}{verse},\nand so are you,{right} said Ida.\n“E.”").script()
    == ["Ida: {verse},\nand so are you,", "?: E."]
  expect on_ruths_turn("{left}{verse}.{right}\n“E.”").script() == ["Ruth: {verse}.", "Tom: E."]
}

test "it stops at its line's end if an opening mark, a blank line or a scene break comes next" {
  (left, right) = each(("“", "”"), ("\"", "\""), ("‘", "’"), ("'", "'"), ("«", "»"))
  expect on_ruths_turn("{left}It was long ago.\nRain fell.\n{left}D,{right} said Ida.").script()
    == ["Ruth: It was long ago.", "Ida: D,"]
  expect on_ruths_turn("{left}It was long ago.\n{left}Then it ended,{right} said Ida.").script()
    == ["Ida: It was long ago.", "Ida: Then it ended,"]
  for gap in ["* * *", "", " \u{a0}", "**Chapter 2**"] {
    expect on_ruths_turn("{left}Roses are red,\n{gap}\nviolets are blue,{right} said Tom.")
        .script()[0]
      == "Ruth: Roses are red,"
  }
}

test "line breaks inside quotations change nothing that a reader hears or sees, in any story" (
  above: List<Beat>,
  pick: u8,
  below: List<Beat>,
  wraps: List<Bool>,
) {
  text = "{story_of(above)}\n{picked([pick], speeches_to_wrap)}\n{story_of(below)}"
  plain = heard(text).lines
  var wrapped = "", spaces = 0
  for (at, char) in unicode.char_indices(text) {
    is_inside = plain.any(line => line.span.has(at) and not line.words.ends_with("May."))
    is_wrapped = char == ' ' and is_inside and (wraps.get(spaces) else true)
    wrapped.push_char(if is_wrapped { '\n' } else { char })
    if char == ' ' and is_inside { spaces += 1 }
  }

  expect heard(wrapped).lines.map(line => (line.span, line.verdict, line.counted_turns))
    == plain.map(line => (line.span, line.verdict, line.counted_turns))
}
