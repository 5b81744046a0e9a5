// Recognizes the lines that end one scene and begin another.
import unicode
import ./numbers { is_digits, is_in_words, is_roman, strip_number }
import ./quotations
import ./tokens { tokenize_all }

const quotation_marks = "\"'«»‹›‘’‚\u{201b}“”„\u{201f}「」『』"
const pauses = ".?!¡¿\u{2024}‥…⋯‼‽⁇⁈⁉。？！"
const headings = ["chapter", "part", "book", "scene", "prologue", "epilogue"]
const longest_heading = 80

// A break is one line. A blank one isn't a break, since many writers put one after every paragraph.
pub fn is_scene_break(paragraph: Str) -> Bool {
  if paragraph.has('\n') { return false }

  line = unicode.trim(paragraph)
  if is_ornament(line) or is_any_heading(line) { return true }

  plain = undressed(line)
  plain != line and is_any_heading(plain)
}

// Any symbols will do, but a line such as "…" or "?!" is only a pause.
fn is_ornament(line: Str) -> Bool {
  var has_symbol = false
  for char in line.chars {
    if unicode.is_letter(char) or unicode.is_digit(char) or quotation_marks.contains("{char}") {
      return false
    }

    is_blank = unicode.trim("{char}").is_empty() or unicode.is_default_ignorable(char)
    if not is_blank and not pauses.contains("{char}") { has_symbol = true }
  }

  has_symbol
}

// Without Markdown's emphasis, and with ordinary spaces. A lone asterisk is likelier a bullet.
fn undressed(line: Str) -> Text {
  spaced = line.replace("\u{a0}", " ").replace("\u{2007}", " ").replace("\u{202f}", " ")
  if spaced.count("*") + spaced.count("_") < 2 { return spaced }
  spaced.replace("*", "").replace("_", "").trim()
}

fn is_any_heading(line: Str) -> Bool {
  if line.is_empty() { return false }
  line.starts_with("#")
    or is_heading(line)
    or is_number(line)
    or has_number_and_title(line)
    or has_quoted_title(line)
}

// "Chapter 9." and "Part Two: Winter" are headings, but "Part of her knew." isn't.
fn is_heading(line: Str) -> Bool {
  if line.size > longest_heading or line.contains("“") or line.has('"') { return false }
  words = line.words().list()
  if not headings.has(words[0].lower_ascii().trim_suffix(":")) { return false }
  if words.size <= 2 { return true }
  words[1] != "of" and line[line.size - 1] is not '.' | '?' | '!' | ','
}

// "I" and "Two." are more likely to be narration.
fn is_number(line: Str) -> Bool {
  bare = line.trim_suffix(".")
  is_digits(bare) or (is_roman(bare) and bare != "I") or is_in_words(line)
}

// The punctuation after the number tells "Chapter 2. The Van." from "Chapter 2 had bored her."
fn has_number_and_title(line: Str) -> Bool {
  (label, rest) = unicode.split_prefix_where(line, unicode.is_letter)
  if label.lower_ascii() is not "chapter" | "part" { return false }

  var title = unicode.trim(strip_number(unicode.trim(rest)) else return false)
  title.next_char() is some(':' | '.' | '-' | '–' | '—')
}

// Chapter Two “The Van” is a heading. A word such as "closed" or "said" would make it a sentence.
fn has_quoted_title(line: Str) -> Bool {
  (label, rest) = unicode.split_prefix_where(line, unicode.is_letter)
  if not headings.has(label.lower_ascii()) { return false }

  // A wrapped line may begin with the end of a sentence, or of a speech.
  if label == label.lower_ascii() and not rest.starts_with(" ") { return false }
  title = quotations.find(rest).first() else return false
  if not title.is_closed() or title.words.cut_from(rest).starts_with(" ") { return false }

  others = "{rest[..title.span.start]} {rest[title.span.end..]}"
  tokenize_all(others).all(
    token => token.shape != :lower or token.word == "the" or strip_number(token.word) is not none
  )
}

test "ornaments and headings are breaks" {
  expect is_scene_break(
    each("* * *", "  #", "---", "⁂", "## The Van", "CHAPTER IX.", "Part Two: Winter", "Epilogue")
  )
}

test "blank lines and sentences aren't" {
  expect not is_scene_break(
    each("", " ", "…", "Part of her knew", "Book in hand, she sat.", "*No.*")
  )
}
