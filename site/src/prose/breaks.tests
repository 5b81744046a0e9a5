// These spell a number, where the code reads one.
fn in_roman(number: Int) -> Text {
  var left = number, written = ""
  for (value, letters) in [
    (100, "C"), (90, "XC"), (50, "L"), (40, "XL"), (10, "X"), (9, "IX"), (5, "V"), (4, "IV"),
    (1, "I"),
  ] {
    written.add(letters.repeat(left / value))
    left %= value
  }

  written
}

fn in_words(number: Int) -> Text {
  small = """
    Zero One Two Three Four Five Six Seven Eight Nine Ten Eleven Twelve Thirteen Fourteen Fifteen
    Sixteen Seventeen Eighteen Nineteen
    """.words()
    .list()
  if number < 20 { return small[number] }

  round = "Twenty Thirty Forty Fifty Sixty Seventy Eighty Ninety".words().list()[number / 10 - 2]
  if number % 10 == 0 { round } else { "{round}-{small[number % 10]}" }
}

fn spellings(number: Int) -> List<Text> {
  words = in_words(number)
  [copy words, words.upper_ascii(), words.lower_ascii(), words.replace("-", " ")]
}

test "every number alone on its line is a break, unless it could be a sentence" {
  for number in 1..=120 {
    for stop in ["", "."] {
      expect is_scene_break(" {number}{stop}\t")
      expect is_scene_break("{in_roman(number)}{stop}") == (2 <= number <= 99)
    }
  }

  for number in 1..=99 {
    for words in spellings(number) {
      expect is_scene_break(words) and not is_scene_break("{words}.")
    }
  }
}

test "every numbered chapter is a break if punctuation sets off its title, and not if a sentence goes on" {
  for number in 1..=99 {
    for written in spellings(number) + ["{number}", in_roman(number)] {
      for opening in ["Chapter {written}", "PART {written}"] {
        for joint in [": ", ". ", " - ", " – ", "—"] {
          for title in ["The Van", "The Van.", "Who?", "One More!", "“Go,”"] {
            expect is_scene_break("{opening}{joint}{title}")
          }
        }

        expect not is_scene_break("{opening} had bored her.")
      }

      expect not is_scene_break("{written} men came")
    }
  }
}

test "an ornament is a break however it's spaced" {
  gap = each(" ", "\t", "\u{a0}", "\u{202f}", "\u{2007}") + each("", " ", "\t", "\u{a0}")
  expect is_scene_break("{gap}*{gap}*{gap}*{gap}") and not is_scene_break(gap)
}

test "a chapter may have any number, and a title of any length" {
  expect is_scene_break(
    each("Chapter 135: Why?", "Chapter CXXXV. Why?", "Chapter One Hundred and One: Why?")
  )
  expect is_scene_break("Chapter\u{a0}2: In which {"a very ".repeat(20)}long van arrives.")
}

test "what only looks like a number isn't a break" {
  expect not is_scene_break(
    each(
      "IIII",
      "IL",
      "LIVID",
      "xii",
      "12?",
      "12..",
      "1.5",
      ".",
      "Twenty-Ten",
      "Chapter 2.5 had bored her.",
      "Part-time, she thought.",
      "Partly. Not all.",
    )
  )
}

test "any symbol makes a break, unless it's a quotation mark or only a pause" {
  for code in 0x21..0x2c00 {
    symbol = Char.of(code) else continue
    if not unicode.is_punctuation_or_symbol(symbol) { continue }

    is_quote = symbol is '"' | '\'' | '«' | '»' | '\u{2018}'..='\u{201f}' | '‹' | '›'
    is_pause = ".?!¡¿\u{2024}‥…‼‽⁇⁈⁉⋯".contains("{symbol}")
    for line in ["{symbol}", " {symbol}\u{a0}{symbol} {symbol}"] {
      expect is_scene_break(line) == not (is_quote or is_pause)
    }

    expect is_scene_break("★{symbol}★") == not is_quote
    expect not is_scene_break("é{symbol}") and not is_scene_break("★ 1 {symbol}")
  }

  expect is_scene_break(each("🌹", "❤\u{fe0f}", "\u{f076}")) and not is_scene_break("\u{200b}")
}

const plain_headings = [
  "Chapter 2", "CHAPTER IX.", "II", "12.", "Twenty One", "Epilogue", "Part Two: Winter", "Book One",
  "Chapter 2. The Van.", "Chapter One Hundred and One: Why?",
]

const plain_sentences = [
  "Rain fell.",
  "Two.",
  "I",
  "Part of her knew",
  "Chapter 2 had bored her.",
  "Book in hand, she sat.",
]

test "emphasis and non-breaking spaces make no difference to what's a heading" {
  emphasis = each("", "*", "**", "***", "_", "__")
  space = each(" ", "\u{a0}", "\u{202f}")
  for line in plain_headings[..] + plain_sentences {
    (first, rest) = line.cut(' ')
    for dressed in [
      "{emphasis}{line}{emphasis}",
      "{emphasis}{first}{emphasis} {rest else ""}",
      "{emphasis} {line} {emphasis}",
    ] {
      expect is_scene_break(dressed.replace(" ", space)) == plain_headings.has(line)
    }
  }
}

test "a heading's title may be in quotation marks, but a line of dialogue isn't a heading" {
  (opening, closing) = each(("“", "”"), ("\"", "\""), ("‘", "’"), ("«", "»"))
  for words in ["The Van", "Who goes there?", "Go."] {
    title = "{opening}{words}{closing}"
    for label in ["Chapter Two", "chapter twenty-one", "PART II,", "Prologue:", "Book the First"] {
      expect is_scene_break("{label} {title}") and is_scene_break("**{label} _{title}_**")
    }

    for lead in ["", "Book in hand, she said,", "Book closed.", "Part of her said"] {
      expect not is_scene_break("{lead} “{words}”")
    }

    expect not is_scene_break("Chapter Two, {title} had bored her.")
  }
}

test "a wrapped line that begins with a heading's word has no quoted title" {
  word = each("book", "part", "Scene", "book two")
  for rest in [`," said Tom.`, `," said Tom. "Go."`, `." Tom sat.`, `." "Go."`] {
    expect not is_scene_break(word + rest)
  }

  expect not is_scene_break(each("book. “Go.”", "scene, “Go!”", `chapter two," said Tom. "Go."`))
}
