// Decides which of two people says the quotation that a sentence leads into, or finds that the page
// can't tell.
import ./people { is_same_person, person_at }
import ./speakers { after_who, verb_position }
import ./subjects { Mention, Sentence }
import ./tags { Tag, is_listener }
import ./vocabulary {
  conjunctions, is_link, may_be_action, may_be_wordless, negations, subordinators,
}

// The tagged quotation just before a sentence. It `is_resumed` if the quotation after the sentence
// begins in lower case, and so may be the rest of it.
pub data PreviousSpeech { tag: Tag, is_resumed: Bool }

// `rivals` are the tags that could lead into the quotation, from the sentence's last to its first.
// Each is weighed against the best of those after it.
pub fn winner_of(sentence: Sentence, rivals: [Tag], previous: PreviousSpeech?) -> Tag {
  require not rivals.is_empty()

  var best = copy rivals[0]
  if is_overtaken(sentence, best, previous) { best.is_disputed = true }
  for earlier in rivals[1..] {
    match choose(sentence, earlier, best, previous) {
      :earlier => best = earlier
      :later => {}
      :neither => best.is_disputed = true
    }
  }

  best
}

type Choice = earlier | later | neither

// `later` is the tag in a clause such as "when Tom shouted", and `earlier` is the one before it.
// README.md has these rules under "Two people in one sentence".
fn choose(sentence: Sentence, earlier: Tag, later: Tag, previous: PreviousSpeech?) -> Choice {
  (first, second) = (verb_of(sentence, earlier), verb_of(sentence, later))
  if is_same_person(earlier.subject, later.subject) {
    return if is_say(sentence.word(second)) { :later } else { :earlier }
  }

  // Tom only comes back in "said Ruth as Tom returned,".
  if sentence.word(second).starts_with("return") { return :earlier }

  if previous is some(speech) and speech.is_tagged_by(earlier) {
    if speech.is_resumed { :earlier } else { choose_after_speech(sentence, first, second) }
  } else {
    choose_by_grammar(need_of(sentence, first), clause_of(sentence, first, second))
  }
}

// The first verb has had its quotation. The next is Tom's in “Yes,” said Ida, just as Tom shouted,
// but Ida may be answering him in “Yes,” said Ida when Tom asked,
fn choose_after_speech(sentence: Sentence, first: Int, second: Int) -> Choice {
  is_plain_saying = is_say(sentence.word(second)) and not is_perfect(sentence, second)
  if is_about_quotation(sentence, first, second)
      and (is_meanwhile(sentence, second) or is_plain_saying) {
    :later
  } else {
    :neither
  }
}

// How far the first verb needs the quotation for its object.
type Need =
  | no_need    // It has another object, or can be done without words, as "screamed" can.
  | could_use  // It's a verb such as "whispered".
  | must_have  // It's "said", which can't do without one.

// How the second verb's clause stands to the first verb.
type Clause =
  | elsewhere  // It's about something other than the quotation.
  | joined     // Nothing sets it off.
  | aside      // It's set off, or only recalls what was said before.
  | meanwhile  // It's set off, but happens at the same time.

table choose_by_grammar(first: Need, second: Clause) -> Choice {
  :no_need   | :joined              => :later    // Ida screamed when Tom shouted,
  :no_need   | _                    => :neither  // Ida screamed, when Tom shouted,
  _          | :elsewhere or :aside => :earlier  // Ida replied, when Tom asked,
  :could_use | :joined              => :later    // Ida whispered as Tom shouted,
  :could_use | :meanwhile           => :neither  // Ida whispered, as Tom shouted,
  :must_have | :joined              => :neither  // Ida said when Tom shouted,
  :must_have | :meanwhile           => :earlier  // Ida said, as Tom shouted,
}

fn need_of(sentence: Sentence, verb: Int) -> Need {
  word = sentence.word(verb)
  if may_be_wordless(word) or not has_no_object(sentence, verb) { return :no_need }
  if is_say(word) { :must_have } else { :could_use }
}

fn clause_of(sentence: Sentence, first: Int, second: Int) -> Clause {
  if not is_about_quotation(sentence, first, second) { return :elsewhere }
  if not is_set_off(sentence, first, second) { return :joined }
  if is_meanwhile(sentence, second) { :meanwhile } else { :aside }
}

// "Tom continued" may be only an action, but it's taken for speech after "Ida screamed".
fn is_about_quotation(sentence: Sentence, first: Int, second: Int) -> Bool {
  has_no_object(sentence, second)
    and (may_be_wordless(sentence.word(first)) or not may_be_action(sentence.word(second)))
}

// The comma of ", and when Tom asked" begins a new clause, and sets nothing off.
fn is_set_off(sentence: Sentence, first: Int, second: Int) -> Bool {
  start = sentence.phrase_start(second)
  is_recalled(sentence, second)
    or (sentence.pauses_in(first, max(first, start))
      and not conjunctions.has(sentence.word(start - 2)))
}

// As in "as Tom shouted", but not "when Tom asked" or "as Tom had said".
fn is_meanwhile(sentence: Sentence, verb: Int) -> Bool {
  joint = sentence.word(sentence.phrase_start(verb) - 1)
  joint is "as" | "while" | "before" | "though" | "although" and not is_perfect(sentence, verb)
}

// Whether a verb that the page doesn't know may be the tag, as in "Ida screamed when Tom spat,".
fn is_overtaken(sentence: Sentence, tag: Tag, previous: PreviousSpeech?) -> Bool {
  verb = verb_of(sentence, tag)
  if not may_be_wordless(sentence.word(verb)) { return false }
  if previous is some(speech) and speech.is_tagged_by(tag) { return false }

  joint = sentence.phrase_end(verb)
  if not subordinators.has(sentence.word(joint)) { return false }
  other = person_at(sentence, joint + 1) else return false
  not is_same_person(tag.subject, other.subject)
    and verb_position(sentence, other.next) + 2 == sentence.tokens.size
}

fn PreviousSpeech.is_tagged_by(self, tag: Tag) -> Bool { @tag.verb_span == tag.verb_span }

// Whether a verb of speech may have to give way to an earlier one.
pub fn is_in_clause(sentence: Sentence, verb: Int) -> Bool {
  start = sentence.phrase_start(verb)
  subordinators.has(sentence.word(start - 1))
    or (sentence.word(start) == "hearing" and not is_say(sentence.word(verb)))
    or is_recalled(sentence, verb)
}

// As in "who had asked" and "what Tom had said".
fn is_recalled(sentence: Sentence, verb: Int) -> Bool {
  is_perfect(sentence, verb)
    and sentence.tokens[sentence.phrase_start(verb)..verb].any(
      token => token.word is "who" | "whom" | "which" | "what" | "that"
    )
}

// The name nearest the verb isn't the speaker's in "It was Ida, not Tom, who said".
pub fn heeding_contrast(sentence: Sentence, tag: Tag) -> Tag {
  at = sentence.position_of(tag.subject_span.start)
  last = sentence.position_of(tag.subject_span.end - 1)
  is_denied = negations.has(sentence.word(at - 1))
    or sentence.word(at - 1) is "wasn't" | "isn't"
    or (sentence.word(at - 2), sentence.word(at - 1)) is ("rather", "than") | ("instead", "of")

  if after_who(sentence, last + 1) is not none and singled_out(sentence, at) is some(focus) {
    if is_denied {
      return Tag { ..tag, subject: focus.subject, subject_span: focus.span }
    }

    if focus.subject is :named(_) and not is_same_person(focus.subject, tag.subject) {
      return Tag { ..tag, is_disputed: true }
    }
  }

  Tag { ..tag, is_disputed: is_denied }
}

// Whoever follows an "it was" that's still waiting for its "who" at `end`.
fn singled_out(sentence: Sentence, end: Int) -> Mention? {
  for at in reverse 2..end {
    if sentence.word(at) == "who" { break }
    if sentence.word(at - 2) == "it" and sentence.word(at - 1) is "was" | "is" {
      return sentence.mention_at(at)
    }
  }

  none
}

// A verb with no object of its own may have the quotation for one.
fn has_no_object(sentence: Sentence, verb: Int) -> Bool {
  next = sentence.past_adverbs(verb + 1)
  word = sentence.word(next)
  sentence.pauses_at(next)
    or is_listener(sentence, next)
    or (is_link(word) and word is not "about" | "for" | "of")
}

fn is_perfect(sentence: Sentence, verb: Int) -> Bool {
  sentence.word(sentence.before_adverbs(verb) - 1) is "had" | "has"
}

fn is_say(verb: Str) -> Bool { verb is "said" | "says" | "say" }

fn verb_of(sentence: Sentence, tag: Tag) -> Int { sentence.position_of(tag.verb_span.start) }
