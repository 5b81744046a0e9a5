import ./sample

const long = "“It is a truth, my dear, that nobody in this house can ever"

fn wrapped(paragraph: Str, margin: Int, indent: Str) -> Text {
  var lines = List<Text>()
  for word in paragraph.words() {
    if edit lines.last() is some(line) and line.char_count() + word.char_count() < margin {
      line.add(" {word}")
    } else {
      lines.push("{if lines.is_empty() { indent } else { "" }}{word}")
    }
  }

  lines.join("\n")
}

type Lengths = List<u8> where it.size <= 3
type Margin = Int where 60 <= it <= 80

expect read("a.txt", "{long}\r\nhear me.”\r\n\r\n“What?”")?.text == "{long} hear me.”\n\n“What?”"

test "dialogue with a paragraph on each line isn't run together" {
  text = "One\n\n{long} hear.”\n{long} see.”\n“No.”"
  expect read("a.txt", text)?.text == text
}

test "wrapped paragraphs that are only indented aren't run together" {
  speech = "    {long}\n{"hear a word that I say, though I say it ever so loudly and\n".repeat(5)}often.”\n"
  expect read("a.txt", "One\n\n{speech}{speech}")?.text.lines().size == 4
}

test "a story that's wrapped opens with the paragraphs that it had" (
  lengths: Lengths,
  margin: Margin,
) {
  speeches = (lengths + [255]).map(length => "“Well,{" you see".repeat(Int(length) % 32)} no.”")

  // Without enough long paragraphs, nothing shows that a text is wrapped.
  narration = "It rained{" and it rained".repeat(60 * speeches.size)}."
  paragraphs = ["Chapter Two", narration, "* * *"] + speeches
  for (gap, indent) in [("\n\n", ""), ("\n", "    "), ("\n", "\t"), ("\n", "")] {
    file = "One\n\n" + paragraphs.map(paragraph => wrapped(paragraph, margin, indent)).join(gap)
    opened = read("a.txt", file) else panic("it's plain text")
    expect opened.text.lines().filter(line => not line.is_blank())[1..].join("\n")
      == paragraphs.join("\n")
  }
}

test "a backup reads back whole" {
  expect read("a.json", backup_of(sample.chapter())) == sample.chapter()
  expect read("a.json", backup_of(sample.chapter()).replace(`"name":"Ida"`, `"name":"said"`))
    is not none
}

test "a backup whose cast has been tampered with is refused" {
  backup = backup_of(sample.chapter())
  expect read("a.json", backup.replace(`"id":2`, `"id":7`)) is none
  expect read("a.json", backup.replace(`"id":3`, `"id":1`)) is none
  expect read("a.json", backup.replace(`"name":"Ida"`, `"name":"Tom"`)) is none
}

test "so is one with a declaration outside its text, which typing could make overflow" {
  at = sample.chapter().intents.keys()[0]
  backup = backup_of(sample.chapter()).replace("{at}", "{each(-1, Int.max_value())}")
  expect read("a.json", backup) is none
}

test "a backup has the scenes' marks, and is refused if one is astray" {
  var marked = sample.chapter()
  marked.mark(500, :character(3), :absent)
  backup = backup_of(marked)
  expect marked.marks.size == 1 and read("a.json", backup) == marked
  expect read("a.json", backup.replace(`"at":`, each(`"at":-`, `"at":99`))) is none
  expect read("a.json", backup.replace(`"id":3`, `"id":9`)) is none
}

test "a backup from before there were marks still opens" {
  older = backup_of(sample.chapter()).replace(`,"marks":[]`, "")
  expect not older.contains("marks") and read("a.json", older) == sample.chapter()
}
