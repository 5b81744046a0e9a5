import ../fixtures { describe, players }
import ./names { Names }
import ./tokens { tokenize_all }

fn following(ending: Ending, narration: Str) -> Text {
  names = Names(players)
  tokens = names.recognize(tokenize_all(narration))
  describe(after(Sentence { tokens, paragraph: narration, names }, ending)?.subject)
}

fn leading(narration: Str) -> Text {
  names = Names(players)
  tokens = names.recognize(tokenize_all(narration))
  describe(before(Sentence { tokens, paragraph: narration, names })?.subject)
}

test "a tag names its speaker, and not whoever else is in it" {
  narration = each(
    "said Ruth.",
    "Ruth said.",
    "Ruth says to Tom.",
    "Ruth told Tom.",
    "Ruth had finally asked.",
    "Ruth went on.",
    "said Ruth and Tom laughed.",
    "came Ruth’s voice.",
    "wheezed Miss Avery.",
    "Ruth asked the cat.",
    "Ruth said a little too loudly.",
    "said poor Ruth.",
    "said his sister Ruth.",
    "Ruth, who was tired, said.",
    "was Ruth’s reply.",
  )
  expect following(each(Ending.comma, Ending.open), narration) == "Ruth"
}

test "after a comma any verb makes a tag, but a new sentence needs a verb of speech" {
  expect following(:comma, "Ruth wheezed.") == "Ruth"
  narration = each(
    "Tom laughed.",
    "Tom said nothing.",
    "Tom added sugar.",
    "Tom began to pack.",
    "Nobody answered.",
    "Ask Tom.",
    "Tom replied that he had not.",
    "Tom was reminded of his mother.",
  )
  expect following(:open, narration) == "-"
}

test "a word before a name isn't a verb if it's surely something else" {
  narration = each(
    "and Tom left.",
    "but Tom sat.",
    "to Tom.",
    "then Tom sat.",
    "till Tom sat.",
    "which Tom ignored.",
    "perhaps Tom knew.",
    "ignoring Tom.",
    "eyes on Tom.",
    "back in Paris.",
  )
  expect following(each(Ending.comma, Ending.open), narration) == "-"
}

test "any verb may have a name from outside the cast, or two names" {
  expect following(:comma, "spat Mr. Voss.") == "<Mr. Voss>"
  expect following(:open, "piped up Tom’s mother.") == "<Tom’s mother>"
  expect following(:comma, "sang out Ruth and Tom.") == "several"
}

test "after a period only a bare tag counts" {
  expect following(:period, "Ruth said.") == "Ruth"
  expect following(:period, "Ruth said that it was late.") == "-"
}

test "a tag may have a pronoun, the narrator, a stranger or two people" {
  expect following(:comma, "she said.") == "Ruth or Ida?"
  expect following(:open, "I asked.") == "Nick"
  expect following(:comma, "said Mr. Voss sadly.") == "<Mr. Voss>"
  expect following(:open, "The night porter asked.") == "<the night porter>"
  expect following(:comma, "said the night porter sadly.") == "<the night porter>"
  expect following(:comma, "said Ruth’s mother.") == "<Ruth’s mother>"
  expect following(:comma, "the waiter laughed.") == "<the waiter>"
  expect leading("The porter looked at Tom and said,") == "<the porter>"
  expect following(:comma, "we said.") == "several"
  expect following(:comma, "said Ruth and Tom together.") == "several"
}

test "a tag may lead into its quotation" {
  narration = each(
    "Ruth said,",
    "Ruth turned to Tom and said:",
    "When Tom came in, Ruth said,",
    "said Ruth, rising,",
    "said Tom, and Ruth replied,",
    "Ruth, looking at Tom, said",
    "Ruth looked at Tom then said,",
  )
  expect leading(narration) == "Ruth"
}

test "speech that didn't happen, or is over, leads into nothing" {
  expect leading(each("Ruth said.", "Ruth never said", "Ruth wanted to say,", "Ruth sat,")) == "-"
}

// In these frames <S> is the speaker. The listener is <L> as a subject, and <O> as an object.
fn staged(frame: Str, speaker: Str, listener: (Str, Str)) -> Text {
  frame.replace("<S>", speaker).replace("<L>", listener.0).replace("<O>", listener.1)
}

// Each way to name a speaker, and whom it stands for.
const namings = [
  ("Tom", "Tom"),
  ("Mrs. Pell", "Ida"),
  ("poor Tom", "Tom"),
  ("Mr. Voss", "<Mr. Voss>"),
  ("the night porter", "<the night porter>"),
  ("Tom’s mother", "<Tom’s mother>"),
]

const listeners = [("Ruth", "Ruth"), ("she", "her"), ("I", "me"), ("the waiter", "the waiter")]

test "a tag after a quotation is for whoever does the saying, whoever else it has" {
  frame = each(
    "<L> heard <S> say.",
    "<L> hears <S> whisper to the dog.",
    "<L> could hear <S> saying.",
    "<L> had once overheard <S> quietly ask, in the hall.",
    "<L> listened to <S> explain.",
    "<L> watched <S> say.",
    "<L> remembered <S> saying.",
    "<S> said, hearing <O> call.",
    "<S> said as <L> heard Ida shout.",
    "<S> told <O> to say.",
  )
  (speaker, expected) = namings[each(0..namings.size)]
  for listener in listeners {
    expect following(:comma, staged(frame, speaker, listener)) == expected
    expect following(:open, staged(frame, speaker, listener)) == expected
  }
}

test "so is a tag before one" {
  frame = each(
    "<L> heard <S> say,",
    "<L> turned and heard <S> saying to her,",
    "<L> looked at <S>, who said,",
    "<L> looked at <S> who finally asked:",
    "<L> looked at <S>, who, after a pause, said,",
    "<L> looked at <S>, who shrugged and said,",
    "<L> waited until <S> said,",
    "<L> waited till <S>, who was tired, said,",
    "<L> was at the door when <S> said,",
    "<L> flinched as <S> said,",
    "<L> sat down, and <S> turned to her and said,",
    "<L> sat down; <S> sighed, then said,",
    "When <L> turned round <S> said,",
    "As soon as <L> stopped crying <S> said,",
    "When <L> came in <S> turned and said,",
    "<S> looked at <O> and said,",
    "<S> looked at <O>, who was asleep, and said,",
    "<S> looked at Ida and <O> and said,",
    "<S>, who had been watching <O>, said,",
    "<S> heard <O> shout and said,",
    "<S> waited until <L> had gone and said,",
    "<S> waited until <L> nodded, and said,",
    "<S> behaved as <L> wanted and said,",
    "<S> accepted the cup <L> poured and said,",
  )
  (speaker, expected) = namings[each(0..namings.size)]
  for listener in listeners { expect leading(staged(frame, speaker, listener)) == expected }
}

test "someone who's heard may be a pronoun, which isn't the listener unless it says so" {
  expect following(:comma, "Ruth heard her say.") == "Ida?"
  expect following(:comma, each("Tom heard her spit.", "Tom heard her quietly say."))
    == "Ruth or Ida?"
  expect following(:comma, "Ruth heard her own voice say.") == "Ruth or Ida?"
  expect following(:comma, "Ruth heard her brother say.") == "<her brother>"
  expect following(:comma, "Ruth could hear herself saying.") == "Ruth"
  expect leading(each("Ruth heard me say, softly,", "Ruth heard me get up and say,")) == "Nick"
}

test "a listener has no tag, even if nobody else does" {
  expect following(:comma, each("Ruth heard.", "Ruth heard from the hall.")) == "-"
  expect following(:open, each("Ruth heard Tom say something.", "Ruth heard Tom leave.")) == "-"
}

test "a word for hearing or watching doesn't always make a listener" {
  narration = each(
    "Ruth was heard to say.",
    "Ruth watched him return.",
    "Ruth tapped her hearing aid.",
    "Ruth wouldn’t hear of it.",
    "Ruth had heard enough.",
  )
  expect following(:comma, narration) == "Ruth"
}

test "a name just before a verb of speech isn't always the speaker's" {
  narration = each(
    "Ruth said, when Tom asked,",
    "said Ruth as Tom returned,",
    "Ruth whispered, hearing Tom shout,",
    "Ruth ran after Tom then said,",
    "Ruth looked at Tom, smiled, said,",
    "Ruth watched Ida and Tom go and said,",
    "Ruth waved to the porter and Tom too and said,",
    "Ruth saw that it was late and Tom was gone, and said,",
    "As the train left Ruth saw Tom wave and said,",
  )
  expect leading(narration) == "Ruth"
  described = each("man beside Tom", "man who had followed Tom", "man who hit Tom")
  expect leading("The {described} said,") == "<the {described}>"
}

expect ["No,", "No.", "No?", "No...", "He said ‘no.’"].map(ending_of)
  == [:comma, :period, :open, :open, :period]

test "a stranger's tag is a stranger's, whoever in the cast it mentions" {
  frame = each(
    "the man facing <O>",
    "the girl holding <O>’s coat",
    "the man opposite <O>",
    "the man <O> loved",
    "the man <O> had hired",
    "his wife <O>’s maid",
    "poor <O>’s maid",
    "Ruth Baker",
    "Sam Avery",
  )
  for name in ["Tom", "Ruth Avery", "Mrs. Pell"] {
    subject = frame.replace("<O>", name)
    for found in [
      following(:comma, "said {subject}."),
      following(:open, "{subject} asked."),
      leading("{subject} said,"),
    ] {
      expect found.starts_with("<")
    }
  }
}

test "whoever is told or asked isn't the one who speaks" {
  frame = each("<L> was told", "<L> is asked", "<L> had been firmly warned")
  (speaker, expected) = namings[each(0..namings.size)]
  for listener in listeners {
    told = staged(frame, speaker, listener)
    for (words, who) in [(copy told, "<someone>"), ("{told} by {speaker}", expected)] {
      expect following(:comma, "{words}.") == who
      expect following(:open, "{words}.") == who
      expect leading("{words},") == who
    }
  }
}

test "any people who are joined in one subject are several, and those in two clauses aren't" {
  first = each("Ruth", "he", "Mr. Voss", "the porter", "Ida, Ruth", "Ida, Ruth,")
  for (last, alone) in [("Tom", "Tom"), ("I", "Nick"), ("Bo", "<Bo>"), ("her son", "<her son>")] {
    group = "{first} and {last}"
    expect following(:comma, "{group} said.") == "several"
    expect following(:open, "{group} both asked.") == "several"
    expect following(:comma, "said {group} together.") == "several"
    expect leading("{group} said,") == "several"
    expect leading("Then {group} turned and said,") == "several"

    expect following(:comma, "said Ruth and {last} laughed.") == "Ruth"
    expect leading("Then Ruth shut the door and {last} said,") == alone
    expect leading("A pause and {last} said,") == alone
  }
}
