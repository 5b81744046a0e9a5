// Finds the speech tag that follows a quotation or leads into it.
import ../reader/clues { Subject }
import ./span { Span }
import ./subjects { Mention, Sentence }
import ./tokens { possessive }
import ./vocabulary {
  determiners, is_adverb, is_link, negations, objects, speech_verbs, has_other_sense, word_set,
}

// A tag is loose if only its punctuation makes it one, as in: “No,” Ruth wheezed.
pub data Tag { subject: Subject, subject_span: Span, verb_span: Span, is_loose: Bool = false }

// How a quotation's words end, which says how likely it is that a tag comes next.
pub type Ending = comma | period | open

pub fn ending_of(words: Str) -> Ending {
  bare = words.trim_end_chars(ascii_set(" *_'")).trim_suffix("’").trim_suffix("”")
  if bare.ends_with(",") { return :comma }
  if bare.ends_with(".") and not bare.ends_with("..") and not bare.ends_with(". .") {
    :period
  } else {
    :open
  }
}

pub fn after(sentence: Sentence, ending: Ending) -> Tag? {
  at = sentence.first_word_at()
  first = try sentence.tokens.get(at)
  is_joined = ending == :comma or sentence.word(0) == "," or first.shape == :lower
  if verb_first(sentence, at) is some(tag) { return tag }

  mention = try sentence.mention_at(at)
  verb = verb_position(sentence, mention.next)
  if speech_verb_end(sentence, verb) is some(end) {
    return if is_joined or is_only_speech(sentence, end, ending) {
      tag_of(sentence, mention, verb)
    } else {
      none
    }
  }

  // Anything may pass for a stranger, so one needs a word that at least looks like a verb.
  has_verb = if mention.subject is :stranger(_) {
    sentence.word(verb).ends_with("ed")
  } else {
    not sentence.pauses_at(verb)
  }

  if not is_joined or not has_verb { return none }
  Tag { ..tag_of(sentence, mention, verb), is_loose: true }
}

pub fn before(sentence: Sentence) -> Tag? {
  last = try sentence.tokens.last()
  if last.is_mark() and last.word is not "," | ":" | "—" | "-" { return none }

  for verb in reverse 0..sentence.tokens.size {
    end = speech_verb_end(sentence, verb) else continue
    if verb == sentence.first_word_at() { return verb_first(sentence, verb) }

    previous = sentence.word(verb - 1)
    if negations.has(previous) or determiners.has(previous) or previous == "to" { continue }
    if not is_only_speech(sentence, end, :open) { continue }
    return tag_of(sentence, try speaker_of(sentence, verb), verb)
  }

  none
}

// Reads "said Ruth", "came Ruth’s voice" or "wheezed Ruth".
fn verb_first(sentence: Sentence, verb: Int) -> Tag? {
  // With a capital, it's more likely an order, as in "Ask Tom."
  word = sentence.word(verb)
  if sentence.tokens[verb].shape != :lower and word is not "said" | "asked" { return none }

  if speech_verb_end(sentence, verb) is some(end) {
    return tag_of(sentence, try subject_after_verb(sentence, end), verb)
  }

  is_verb = word.ends_with("ed")
    or word == "came"
    or (word == "was" and sentence.word(verb + 2) == possessive)
  if not is_verb { return none }
  Tag { ..tag_of(sentence, try subject_after_verb(sentence, verb + 1), verb), is_loose: true }
}

// Two people speak in "said Ruth and Tom together", but one in "said Ruth and Tom laughed".
fn subject_after_verb(sentence: Sentence, at: Int) -> Mention? {
  mention = try sentence.mention_at(at)
  next = sentence.word(mention.next)
  if mention.subject != :several
      or sentence.pauses_at(mention.next)
      or is_link(next)
      or next == "together" {
    return mention
  }

  Sentence { ..sentence, tokens: sentence.tokens[..at + 1] }.mention_at(at)
}

// The subject just before a verb, or else the sentence's, as in "Ruth turned to Tom and said".
fn speaker_of(sentence: Sentence, verb: Int) -> Mention? {
  for at in 0..verb {
    if not sentence.may_start_clause(at) { continue }
    mention = sentence.mention_at(at) else continue
    if verb_position(sentence, mention.next) == verb { return mention }
  }

  if sentence.actor() is some(actor) and actor.next <= verb { return actor }
  opening = sentence.first_word_at()
  if sentence.word(verb - 1) == "and" { sentence.mention_at(opening) } else { none }
}

// Skips what may stand between a subject and its verb, as in "Ruth had finally said" or
// "Ruth, who was tired, said".
fn verb_position(sentence: Sentence, after_subject: Int) -> Int {
  var at = after_subject
  if sentence.word(at) == ","
      and sentence.tokens[at + 1..].find_where(token => token.word == ",") is some(aside) {
    if speech_verbs.has(sentence.word(at + aside + 2)) { return at + aside + 2 }
  }

  while is_adverb(sentence.word(at)) or sentence.word(at) is "had" | "would" { at += 1 }
  at
}

fn speech_verb_end(sentence: Sentence, at: Int) -> Int? {
  match (sentence.word(at), sentence.word(at + 1)) {
    ("went" | "goes", "on") | ("put" | "puts" | "cut" | "cuts" | "broke" | "chimed", "in") => at + 2
    (word, _) => if speech_verbs.has(word) { at + 1 } else { none }
  }
}

// Tells "Tom added quickly" from "Tom added sugar", by what follows the verb. After a period, a
// tag is a slip of punctuation, so it only counts if it's the whole sentence.
fn is_only_speech(sentence: Sentence, after_verb: Int, ending: Ending) -> Bool {
  var at = after_verb
  while is_adverb(sentence.word(at)) { at += 1 }
  word = sentence.word(at)

  if ending == :period { return at == sentence.tokens.size or word == "." }
  if other_speech.has(word) { return false }
  if not has_other_sense(sentence.word(after_verb - 1)) { return true }
  if word == "to" { return is_listener(sentence, at + 1) }
  sentence.pauses_at(at) or is_link(word) or is_listener(sentence, at)
}

// After one of these, the verb is about something other than the quotation.
const other_speech = word_set("nothing no that he she they i it if whether")

fn is_listener(sentence: Sentence, at: Int) -> Bool {
  objects.has(sentence.word(at)) or sentence.tokens.get(at)?.shape == :capitalized
}

fn tag_of(sentence: Sentence, mention: Mention, verb: Int) -> Tag {
  Tag {
    subject: mention.subject,
    subject_span: mention.span,
    verb_span: sentence.tokens[verb].span,
  }
}
