// These spell a number, where the code reads one.
fn in_roman(number: Int) -> Text {
  var left = number, written = ""
  for (value, letters) in [
    (100, "C"), (90, "XC"), (50, "L"), (40, "XL"), (10, "X"), (9, "IX"), (5, "V"), (4, "IV"),
    (1, "I"),
  ] {
    written.add(letters.repeat(left / value))
    left %= value
  }

  written
}

fn in_words(number: Int) -> Text {
  small = """
    Zero One Two Three Four Five Six Seven Eight Nine Ten Eleven Twelve Thirteen Fourteen Fifteen
    Sixteen Seventeen Eighteen Nineteen
    """.words()
    .list()
  if number < 20 { return small[number] }

  round = "Twenty Thirty Forty Fifty Sixty Seventy Eighty Ninety".words().list()[number / 10 - 2]
  if number % 10 == 0 { round } else { "{round}-{small[number % 10]}" }
}

fn spellings(number: Int) -> List<Text> {
  words = in_words(number)
  [copy words, words.upper_ascii(), words.lower_ascii(), words.replace("-", " ")]
}

test "every number alone on its line is a break, unless it could be a sentence" {
  for number in 1..=120 {
    for stop in ["", "."] {
      expect is_scene_break(" {number}{stop}\t")
      expect is_scene_break("{in_roman(number)}{stop}") == (2 <= number <= 99)
    }
  }

  for number in 1..=99 {
    for words in spellings(number) {
      expect is_scene_break(words) and not is_scene_break("{words}.")
    }
  }
}

test "every numbered chapter is a break if a mark sets off its title, and not if a sentence goes on" {
  for number in 1..=99 {
    for written in spellings(number) + ["{number}", in_roman(number)] {
      for opening in ["Chapter {written}", "PART {written}"] {
        for mark in [": ", ". ", " - ", " – ", "—"] {
          for title in ["The Van", "The Van.", "Who?", "One More!", "“Go,”"] {
            expect is_scene_break("{opening}{mark}{title}")
          }
        }

        expect not is_scene_break("{opening} had bored her.")
      }

      expect not is_scene_break("{written} men came")
    }
  }
}

test "an ornament is a break however it's spaced" {
  gap = each(" ", "\t", "\u{a0}", "\u{202f}", "\u{2007}") + each("", " ", "\t", "\u{a0}")
  expect is_scene_break("{gap}*{gap}*{gap}*{gap}") and not is_scene_break(gap)
}

test "a chapter may have any number, and a title of any length" {
  expect is_scene_break(
    each("Chapter 135: Why?", "Chapter CXXXV. Why?", "Chapter One Hundred and One: Why?")
  )
  expect is_scene_break("Chapter\u{a0}2: In which {"a very ".repeat(20)}long van arrives.")
}

test "what only looks like a number isn't a break" {
  expect not is_scene_break(
    each(
      "IIII",
      "IL",
      "LIVID",
      "xii",
      "12?",
      "12..",
      "1.5",
      ".",
      "Twenty-Ten",
      "Chapter 2.5 had bored her.",
      "Part-time, she thought.",
      "Partly. Not all.",
    )
  )
}
