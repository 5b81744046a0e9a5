// Recognizes the lines that end one scene and begin another.
import unicode
import ./numbers { is_digits, is_in_words, is_roman, strip_number }

const ornaments = "*#~-_=+•·⁂§❦❧◆◇✦—–"
const headings = ["chapter", "part", "book", "scene", "prologue", "epilogue"]
const longest_heading = 80

// A blank line isn't a break, since many writers put one after every paragraph.
pub fn is_scene_break(paragraph: Str) -> Bool {
  line = unicode.trim(paragraph)
  if line.is_empty() { return false }
  line.starts_with("#")
    or is_ornament(line)
    or is_heading(line)
    or is_number(line)
    or has_number_and_title(line)
}

fn is_ornament(line: Str) -> Bool {
  for char in line.chars {
    if not is_space(char) and not ornaments.contains("{char}") { return false }
  }

  true
}

// "Chapter 9." and "Part Two: Winter" are headings, but "Part of her knew." isn't.
fn is_heading(line: Str) -> Bool {
  if line.size > longest_heading or line.contains("“") or line.has('"') { return false }
  words = line.words().list()
  if not headings.has(words[0].lower_ascii().trim_suffix(":")) { return false }
  if words.size <= 2 { return true }
  words[1] != "of" and line[line.size - 1] is not '.' | '?' | '!' | ','
}

// "I" and "Two." are more likely to be narration.
fn is_number(line: Str) -> Bool {
  bare = line.trim_suffix(".")
  is_digits(bare) or (is_roman(bare) and bare != "I") or is_in_words(line)
}

// The mark after the number tells "Chapter 2. The Van." from "Chapter 2 had bored her."
fn has_number_and_title(line: Str) -> Bool {
  (label, rest) = unicode.split_prefix_where(line, unicode.is_letter)
  if label.lower_ascii() is not "chapter" | "part" { return false }

  var title = unicode.trim(strip_number(unicode.trim(rest)) else return false)
  title.next_char() is some(':' | '.' | '-' | '–' | '—')
}

fn is_space(char: Char) -> Bool { char is ' ' | '\t' | '\u{a0}' | '\u{2007}' | '\u{202f}' }

test "ornaments and headings are breaks" {
  expect is_scene_break(
    each("* * *", "  #", "---", "⁂", "## The Van", "CHAPTER IX.", "Part Two: Winter", "Epilogue")
  )
}

test "blank lines and sentences aren't" {
  expect not is_scene_break(
    each("", " ", "…", "Part of her knew", "Book in hand, she sat.", "*No.*")
  )
}
