import ../fixtures { Beat, ida, opening, ruth, story_of, tom }
import ./helpers { heard, on_ruths_turn }

test "turn-taking starts over at a scene break" {
  expect heard("{opening}\n“C.”\n* * *\n“D.”\n“E.”").speakers() == "Ruth Tom Ruth ? ?"
}

test "a scene reads the same whatever came before it" (first: List<Beat>, second: List<Beat>) {
  (one, other) = (story_of(first), story_of(second))
  expect heard("{one}\n* * *\n{other}").verdicts()
    == heard(one).verdicts() + heard(other).verdicts()
}

test "turn-taking doesn't run on into a numbered chapter" {
  heading = each(
    "12",
    "XII.",
    "TWO",
    "Twenty-One",
    "Chapter 2: Who Goes There?",
    "Chapter 2. The Van.",
    "*\t*\t*",
  )
  expect on_ruths_turn("“C.”\n{heading}\n“D.”").verdicts().map(verdict => verdict.speaker())
    == [some(ruth.id), none]
}

test "it does run on past a sentence that looks like a heading" {
  sentence = each("Two.", "I", "Part of her knew.", "Chapter 2 had bored her.")
  expect on_ruths_turn("“C.”\n{sentence}\n“D.”", cast: [ruth, tom, ida]).verdicts()[1].speaker()
    == tom.id
}

test "turn-taking doesn't run on over a line of symbols, or a heading that's dressed up" {
  line = each(
    "**Chapter 2**",
    "_Chapter 2_",
    "**II**",
    `\* \* \*`,
    "★ ★ ★",
    "● ● ●",
    "♦",
    "❖",
    "<<<>>>",
    "Chapter Two “The Van”",
    "Chapter\u{a0}2",
  )
  expect on_ruths_turn("{line}\n“D.”").verdicts().last() == :unclear(:no_one_yet)
}

test "it does run on over narration in italics, and over a pause" {
  expect on_ruths_turn("{each("_Rain fell._", "…", "?!")}\n“D.”").speakers() == "Ruth"
}

test "a name in a chapter's title doesn't lead into its first line" {
  expect heard("# Ruth\n“A.”").verdicts() == [:unclear(:no_one_yet)]
}

test "the count of turns starts over at a break, and a scene with no dialogue has no number" {
  text = "{opening}\n“C.”\n***\nRain.\n***\n“D.” It was late. “E,” said Ruth."
  expect heard(text).lines[2..].map(line => (line.scene, line.counted_turns))
    == [(0, 1), (1, 0), (1, 0)]
}
