// Who does the saying, in a sentence with two people in it.
import ../fixtures { Beat, first_name, ida, nick, ruth, story_of, tom }
import ./helpers { heard, made_up_verb, on_ruths_turn, picked }

// In each of these <S> says the last quotation, and <O> doesn't.
const sure_sayings = [
  "<O> screamed when <S> <V>, “No.”",
  "<O> cried out as <S> suddenly <V>: “No.”",
  "<O> shrieked because <S> had <V>, “No.”",
  "<O> screamed when <S> <V> from the stairs, “No.”",
  "“Yes,” said <O>, just as <S> <V>, “No.”",
  "“Yes,” <O> whispered while <S> <V> to the dog, “No.”",
  "<S> said, as <O> had <V> before, “No.”",
  "<S> replied, when <O> <V>, “No.”",
  "<S> whispered to <O>, who had <V>, “No.”",
  "“Yes,” said <S>, as <O> <V>, “but no.”",
  "“Yes,” cried <S> as <O> entered, “I will.”",
  "It was <S>, not <O>, who <V>, “No.”",
  "It was <S> and not <O> who <V>, “No.”",
  "It was <S>, rather than <O>, who finally <V>, “No.”",
  "It was not <O> but <S> who <V>, “No.”",
  "It was <O> at the door, so <S> <V>, “No.”",
  "<O> had no sooner sat than <S> <V>, “No.”",
  "<O> had no plan B. <S> <V>, “No.”",
  "<O> had an A. <S> turned and <V>, “No.”",
  "<O> had a flat in Baker St. <S> turned and <V>, “No.”",
  "<O> had a word with Mr. K. Then <S> <V>, “No.”",
  "<S> nodded to J. K. <O> and <V>, “No.”",
  "<S> met J. A. Smith at St. Mary’s and <V>, “No.”",
]

// A reader could take these either way, or needs more English than the page has.
const doubtful_sayings = [
  "<O> screamed, when <S> <V>, “No.”",
  "<O> said goodbye, as <S> <V>, “No.”",
  "<S> whispered as <O> <V> the news, “No.”",
  "<S> whispered as <O> <V> for the bill: “No.”",
  "“Yes,” said <S> when <O> had <V>, “I will.”",
  "“Yes,” said <S>, when <O> asked, “I will.”",
  "<S> repeated what <O> had <V>, “No.”",
  "It was <S>, standing beside <O>, who <V>, “No.”",
  "It wasn’t <O> who <V>, “No.”",
  "It was never <O> who <V>: “No.”",
  "<O> had no plan B. Voss turned and <V>, “No.”",
  "<O> had no Plan B. Voss <V>, “No.”",
  "<O> protested, though <S> <V>, “No.”",
  "<O> screamed, hearing <S> shout, “No.”",
  "<O> screamed when <S> spat, “No.”",
]

fn last_speaker_in(frame: Str, speaker: Int, other: Int, verb: Str) -> Int? {
  text = frame.replace("<S>", first_name(speaker)).replace("<O>", first_name(other))
  on_ruths_turn(text.replace("<V>", verb)).verdicts().last()?.speaker()
}

const two_clauses = [
  "<A> looked up, and <B> <V>,",
  "<A> looked up and <B> <V>,",
  "<A> sat; <B> quietly <V>,",
  "<A> flinched as <B> <V>,",
  "<A> waited until <B> <V>,",
  "When <A> looked up, <B> <V>,",
  "At last <A> sat, but <B>, furious, <V>,",
  "<A> sat, the door banged, and <B> turned and <V>,",
]

const different_people = [
  ("Ruth", "Tom"), ("Ruth", "Ida"), ("Ruth", "he"), ("she", "Tom"), ("she", "he"), ("I", "Tom"),
  ("Tom", "the waiter"), ("the waiter", "Ruth"), ("Ruth and Ida", "Tom"), ("Ida", "Mr. Voss"),
]

test "a tag is the speaker's, and not the listener's" {
  text = each(
    "“No,” Ruth heard Tom say.",
    "“No,” I heard Tom say.",
    "Ruth looked at Tom, who said, “No.”",
    "Ruth waited until Tom said, “No.”",
    "When Ruth turned round Tom said, “No.”",
  )
  expect on_ruths_turn(text).verdicts() == [:heard(tom.id, :tag)]
  expect on_ruths_turn("“No,” she heard him say.").verdicts() == [:heard(tom.id, :pronoun)]
}

test "whoever opens the sentence keeps the line if nobody else says it" {
  text = each("Ruth turned to Tom and said, “No.”", "Ruth, who had been watching Tom, said, “No.”")
  expect on_ruths_turn(text).verdicts() == [:heard(ruth.id, :tag)]
  expect on_ruths_turn("“No.” Ruth heard Tom say something to the dog.").verdicts()
    == [:heard(ruth.id, :action)]
  expect on_ruths_turn("“No,” I heard myself say.").verdicts() == [:heard(nick.id, :tag)]
}

test "a line is for whoever says it, though someone else opens its sentence or is nearer the verb" {
  (text, speakers) = each(
    ("Ida screamed when Tom shouted, “Run!”", "Tom"),
    ("Ida cried as Tom whispered, “D.”", "Tom"),
    ("“Yes,” said Ida, just as Tom shouted, “No!”", "Ida Tom"),
    ("Ruth had no plan B. Ida said, “C.”", "Ida"),
    ("It was Ida, not Tom, who said, “C.”", "Ida"),
    ("Ida said, as Tom had said before her, “C.”", "Ida"),
    ("Ruth smiled as Tom came in and said, “C.”", "Ruth"),
    ("Ida turned to Tom and shouted, “Run!”", "Ida"),
  )
  expect heard(text).speakers() == speakers
}

// README.md has a table of these.
test "each way that two people's verbs can stand gives the line to one of them, or to neither" {
  (sentence, speakers) = each(
    ("Ida heard Tom say,", "Tom"),
    ("Ida looked at Tom, who said,", "Tom"),
    ("Ida waited until Tom said,", "Tom"),
    ("Ida smiled as Tom came in and said,", "Ida"),
    ("It was Ida, not Tom, who said,", "Ida"),
    ("It wasn’t Tom who said,", "?"),
    ("Ida screamed when Tom shouted,", "Tom"),
    ("Ida screamed, when Tom shouted,", "?"),
    ("Ida screamed when Tom spat,", "?"),
    ("Ida whispered as Tom shouted,", "Tom"),
    ("Ida whispered, as Tom shouted,", "?"),
    ("Ida whispered as Tom continued,", "Ida"),
    ("Ida replied, when Tom asked,", "Ida"),
    ("Ida said, as Tom shouted,", "Ida"),
    ("Ida said when Tom shouted,", "?"),
    ("“Yes,” said Ida, just as Tom shouted,", "Ida Tom"),
    ("“Yes,” said Ida when Tom shouted,", "Ida ?"),
    ("Ida looked up, and Tom spat,", "?"),
    ("Ida screamed when Tom shouted the news,", "?"),
    ("“Yes,” said Ida when Tom asked,", "Ida ?"),
  )
  expect heard("{sentence} “No.”").speakers() == speakers
}

test "in a sentence with two people, a tag is for whoever does the saying, or its line is unclear" {
  verb = each("shouted", "whispered", "asked", "said", "called")
  for (speaker, other) in [
    (tom.id, ida.id),
    (ida.id, ruth.id),
    (ruth.id, tom.id),
    (ida.id, tom.id),
  ] {
    for frame in sure_sayings {
      expect last_speaker_in(frame, speaker, other, verb) == speaker
    }

    for frame in doubtful_sayings {
      expect (last_speaker_in(frame, speaker, other, verb) else speaker) == speaker
    }
  }
}

test "a sentence about two people, with no tag that can be read, leads into an unclear line" {
  expect on_ruths_turn("Ruth looked up, and Tom spat, “No.”").verdicts() == [:unclear(:unread_tag)]
  expect on_ruths_turn("Tom looked at Ruth and spat, “No.”").speakers() == "Tom"
  expect on_ruths_turn("“No,” said Ruth, and Tom flinched, “never.”").speakers() == "Ruth Ruth"
}

test "any two people's clauses and any unknown verb leave a line unclear, in any story" (
  beats: List<Beat>,
  letters: List<u8>,
  pick: u8,
) {
  frame = picked([pick], two_clauses).replace("<V>", made_up_verb(letters))
  for (one, other) in different_people {
    lead = frame.replace("<A>", one).replace("<B>", other)
    line = "{lead[..1].upper_ascii()}{lead[1..]} “No.”"
    for paragraph in [copy line, "“Well,” said Ida. {line}", "{line} Ida flinched."] {
      expect heard("{story_of(beats)}\n{paragraph}").verdicts().last() == :unclear(:unread_tag)
    }
  }
}

test "one person's clauses lead into that person's line, and any tag outranks two people's" {
  text = each(
    "Tom looked up, and he spat, “No.”",
    "The door opened, and Tom spat, “No.”",
    "Tom, who was tired, spat, “No.”",
    "Tom, a man of few words, spat, “No.”",
    "Tom looked at Ruth and Ida and spat, “No.”",
    "Tom gave Ruth flowers and spat, “No.”",
    "Looking at Ruth, Tom spat, “No.”",
    "Tom’s hands shook as he spat, “No.”",
    "Tom looked up, and Ruth sat. “No.”",
    "“No,” Tom spat, and Ruth flinched, “never.”",
    "Ruth looked up, and Tom said, “No.”",
    "Ruth looked up, and Tom spat, “No.” “Never,” Tom added.",
  )
  expect on_ruths_turn(text).verdicts().all(verdict => verdict.speaker() == tom.id)
  expect on_ruths_turn("Ruth looked at Tom, who spat, “No.”").verdicts() == [:unclear(:unread_tag)]
}
