// Recognizes the lines that end one scene and begin another.
import unicode

const ornaments = "*#~-_=+•·⁂§❦❧◆◇✦—–"
const headings = ["chapter", "part", "book", "scene", "prologue", "epilogue"]
const longest_heading = 80

// A blank line isn't a break, since many writers put one after every paragraph.
pub fn is_scene_break(paragraph: Str) -> Bool {
  line = unicode.trim(paragraph)
  not line.is_empty() and (line.starts_with("#") or is_ornament(line) or is_heading(line))
}

fn is_ornament(line: Str) -> Bool {
  for char in line.chars {
    if char != ' ' and not ornaments.contains("{char}") { return false }
  }

  true
}

// "Chapter 9." and "Part Two: Winter" are headings, but "Part of her knew." isn't.
fn is_heading(line: Str) -> Bool {
  if line.size > longest_heading or line.contains("“") or line.has('"') { return false }
  words = line.words().list()
  if not headings.has(words[0].lower_ascii().trim_suffix(":")) { return false }
  if words.size <= 2 { return true }
  words[1] != "of" and line[line.size - 1] is not '.' | '?' | '!' | ','
}

test "ornaments and headings are breaks" {
  expect is_scene_break(
    each("* * *", "  #", "---", "⁂", "## The Van", "CHAPTER IX.", "Part Two: Winter", "Epilogue")
  )
}

test "blank lines and sentences aren't" {
  expect not is_scene_break(
    each("", " ", "…", "Part of her knew", "Book in hand, she sat.", "*No.*")
  )
}
