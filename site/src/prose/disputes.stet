// Settles which of two people says the quotation that a sentence leads into, or finds that the page
// can't tell.
import ./people { is_same_person, person_at }
import ./speakers { after_who, verb_position }
import ./subjects { Mention, Sentence }
import ./tags { Tag, is_listener }
import ./vocabulary {
  conjunctions, is_link, may_be_action, may_be_wordless, negations, subordinators,
}

// `previous` is the tag of the quotation before the sentence. If `is_resumed`, the next one begins
// in lower case, and so may be the rest of that.
pub data Setting { previous: Tag? = none, is_resumed: Bool = false }

// Whether a tag already has a quotation, as "said Ida" does in: “Yes,” said Ida, as Tom shouted,
fn Setting.has_spent(self, tag: Tag) -> Bool { @previous?.verb_span == tag.verb_span }

// `later` is the tag in a clause such as "when Tom shouted", and `earlier` is the one before it. A
// verb wants the quotation if it has nothing else to be about, and "said" can't do without one.
pub fn settled(sentence: Sentence, earlier: Tag, later: Tag, setting: Setting) -> Tag {
  (first, second) = (verb_of(sentence, earlier), verb_of(sentence, later))
  verb = sentence.word(second)
  if is_same_person(earlier.subject, later.subject) {
    return if is_say(verb) { later } else { earlier }
  }

  // Tom only comes back in "said Ruth as Tom returned,".
  is_spent = setting.has_spent(earlier)
  if (is_spent and setting.is_resumed) or verb.starts_with("return") { return earlier }

  joint = sentence.phrase_start(second) - 1
  is_wordless = may_be_wordless(sentence.word(first))
  first_wants_it = not is_spent and not is_wordless and has_no_object(sentence, first)
  first_needs_it = first_wants_it and is_say(sentence.word(first))
  second_wants_it = has_no_object(sentence, second) and (is_wordless or not may_be_action(verb))
  if first_wants_it and not second_wants_it { return earlier }

  // "When Tom asked" is an aside in "Ruth replied, when Tom asked,". "As Tom shouted" may not be.
  is_set_off = is_recalled(sentence, second)
    or (sentence.pauses_in(first, max(first, joint + 1))
      and not conjunctions.has(sentence.word(joint - 1)))
  is_meanwhile = not is_perfect(sentence, second)
    and sentence.word(joint) is "as" | "while" | "before" | "though" | "although"
  if is_set_off and (first_needs_it or (first_wants_it and not is_meanwhile)) { return earlier }

  // Ruth may be answering in: “Yes,” said Ruth when Tom asked, “I will.”
  is_seconds = if is_spent {
    is_meanwhile or (is_say(verb) and not is_perfect(sentence, second))
  } else {
    not is_set_off and not first_needs_it
  }

  Tag { ..later, is_disputed: later.is_disputed or not (second_wants_it and is_seconds) }
}

// Whether a verb of speech may have to give way to an earlier one.
pub fn is_in_clause(sentence: Sentence, verb: Int) -> Bool {
  start = sentence.phrase_start(verb)
  subordinators.has(sentence.word(start - 1))
    or (sentence.word(start) == "hearing" and not is_say(sentence.word(verb)))
    or is_recalled(sentence, verb)
}

// Whether a verb that the page doesn't know may be the tag, as in "Ida screamed when Tom spat,".
pub fn is_overtaken(sentence: Sentence, tag: Tag, setting: Setting) -> Bool {
  verb = verb_of(sentence, tag)
  if not may_be_wordless(sentence.word(verb)) or setting.has_spent(tag) { return false }

  joint = sentence.phrase_end(verb)
  if not subordinators.has(sentence.word(joint)) { return false }
  other = person_at(sentence, joint + 1) else return false
  not is_same_person(tag.subject, other.subject)
    and verb_position(sentence, other.next) + 2 == sentence.tokens.size
}

// As in "who had asked" and "what Tom had said".
fn is_recalled(sentence: Sentence, verb: Int) -> Bool {
  is_perfect(sentence, verb)
    and sentence.tokens[sentence.phrase_start(verb)..verb].any(
      token => token.word is "who" | "whom" | "which" | "what" | "that"
    )
}

// The name nearest the verb isn't the speaker's in "It was Ida, not Tom, who said".
pub fn heeding_contrast(sentence: Sentence, tag: Tag) -> Tag {
  at = sentence.position_of(tag.subject_span.start)
  last = sentence.position_of(tag.subject_span.end - 1)
  is_denied = negations.has(sentence.word(at - 1))
    or sentence.word(at - 1) is "wasn't" | "isn't"
    or (sentence.word(at - 2), sentence.word(at - 1)) is ("rather", "than") | ("instead", "of")

  if after_who(sentence, last + 1) is not none and singled_out(sentence, at) is some(focus) {
    if is_denied {
      return Tag { ..tag, subject: focus.subject, subject_span: focus.span }
    }

    if focus.subject is :named(_) and not is_same_person(focus.subject, tag.subject) {
      return Tag { ..tag, is_disputed: true }
    }
  }

  Tag { ..tag, is_disputed: is_denied }
}

// Whoever follows an "it was" that's still waiting for its "who" at `end`.
fn singled_out(sentence: Sentence, end: Int) -> Mention? {
  for at in reverse 2..end {
    if sentence.word(at) == "who" { break }
    if sentence.word(at - 2) == "it" and sentence.word(at - 1) is "was" | "is" {
      return sentence.mention_at(at)
    }
  }

  none
}

// A verb with no object of its own may have the quotation for one.
fn has_no_object(sentence: Sentence, verb: Int) -> Bool {
  next = sentence.past_adverbs(verb + 1)
  word = sentence.word(next)
  sentence.pauses_at(next)
    or is_listener(sentence, next)
    or (is_link(word) and word is not "about" | "for" | "of")
}

fn is_perfect(sentence: Sentence, verb: Int) -> Bool {
  sentence.word(sentence.before_adverbs(verb) - 1) is "had" | "has"
}

fn is_say(verb: Str) -> Bool { verb is "said" | "says" | "say" }

fn verb_of(sentence: Sentence, tag: Tag) -> Int { sentence.position_of(tag.verb_span.start) }
