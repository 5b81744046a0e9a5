// Finds the speech tag that follows a quotation or leads into it.
import ../reader/clues { Subject }
import ./disputes { PreviousSpeech, heeding_contrast, is_in_clause, winner_of }
import ./span { Span }
import ./speakers {
  Overheard, is_listening, overheard, speaker_of, subject_in_phrase, verb_position,
}
import ./subjects { Mention, Sentence }
import ./tokens { possessive }
import ./vocabulary {
  determiners, forms_of_be, has_other_sense, is_link, negations, objects, speech_participles,
  speech_verbs, word_set,
}

// A tag is loose if only its punctuation makes it one, as in: “No,” Ruth wheezed.
// `listener_start` is where the "Ruth heard" of "Ruth heard Tom say" begins. One that's disputed
// may as well be someone else's, and so gives the line to nobody.
pub data Tag {
  subject: Subject,
  subject_span: Span,
  verb_span: Span,
  is_loose: Bool = false,
  listener_start: Int? = none,
  is_disputed: Bool = false,
}

pub fn Tag.has_verb_first(self) -> Bool { @verb_span.start < @subject_span.start }

// How a quotation's words end, which says how likely it is that a tag comes next.
pub type Ending = comma | period | open

pub fn ending_of(words: Str) -> Ending {
  bare = words.trim_end_chars(ascii_set(" *_'")).trim_suffix("’").trim_suffix("”")
  if bare.ends_with(",") { return :comma }
  if bare.ends_with(".") and not bare.ends_with("..") and not bare.ends_with(". .") {
    :period
  } else {
    :open
  }
}

// Whether a comma, inside the closing mark or outside it, ties these words to the quotation.
fn follows_comma(sentence: Sentence, ending: Ending) -> Bool {
  (ending == :comma or sentence.word(0) == ",") and sentence.first_word_at() < sentence.tokens.size
}

// Whether these words are the rest of the quotation's own sentence.
fn goes_on(sentence: Sentence, ending: Ending) -> Bool {
  follows_comma(sentence, ending) or sentence.tokens.get(sentence.first_word_at())?.shape == :lower
}

// Whether words that `after` couldn't read were likely meant as a tag. "The waiter spat" was, but
// "and a key fell" and "turning away" weren't.
pub fn passes_for_tag(sentence: Sentence, ending: Ending) -> Bool {
  first = sentence.first_word_at()
  phrase = sentence.tokens[first..sentence.phrase_end(first)]
  if phrase.is_empty() or not goes_on(sentence, ending) { return false }
  phrase.any(token => speech_verbs.has(token.word))
    or not (is_link(phrase[0].word) or phrase[0].word.ends_with("ing"))
}

// The rest of a quotation's own sentence.
pub table Tail | is_tag: Bool | may_hide_speaker: Bool {
  read_tag     | true         | false  // “No,” said Ruth.
  unread_tag   | true         | true   // “No,” the waiter spat.
  tied_words   | false        | true   // “Here,” and a key fell.
  aside        | false        | false  // “Wait”—a long pause—
  ended        | false        | false  // “No.” A door slammed.
}

// For words that `after` couldn't read.
pub fn unread_tail(sentence: Sentence, ending: Ending) -> Tail {
  if not goes_on(sentence, ending) { return :ended }

  is_tied = follows_comma(sentence, ending)
  if (is_tied or not sentence.pauses_at(0)) and passes_for_tag(sentence, ending) {
    return :unread_tag
  }

  if is_tied { :tied_words } else { :aside }
}

pub fn after(sentence: Sentence, ending: Ending) -> Tag? {
  at = sentence.first_word_at()
  if at == sentence.tokens.size { return none }
  is_joined = goes_on(sentence, ending)
  if verb_first(sentence, at, ending) is some(tag) { return tag }

  for next in at..sentence.phrase_end(at) {
    if speech_verb_end(sentence, next) is not none { break }
    if overheard(sentence, next) is some(heard) {
      return overheard_tag(sentence, heard, if is_joined { :comma } else { ending })
    }

    // Whoever was heard, it wasn't the one who listens.
    if is_listening(sentence, next) { return none }
  }

  mention = try sentence.subject_at(at)
  verb = verb_position(sentence, mention.next)
  if speech_verb_end(sentence, verb) is some(end) {
    return if is_joined or is_only_speech(sentence, end, ending) {
      tag_of(sentence, mention, verb)
    } else {
      none
    }
  }

  // Anything may pass for a stranger, so one needs a word that at least looks like a verb.
  has_verb = if mention.subject is :stranger(_) {
    sentence.word(verb).ends_with("ed")
  } else {
    not sentence.pauses_at(verb)
  }

  if is_joined and has_verb {
    return Tag { ..tag_of(sentence, mention, verb), is_loose: true }
  }

  if mention.subject is :stranger(_) { with_long_subject(sentence, ending) } else { none }
}

// Reads "the man in the hat asked" or "Mr. van Dyke asked".
fn with_long_subject(sentence: Sentence, ending: Ending) -> Tag? {
  at = sentence.first_word_at()
  may_be_name = ending == :open and not determiners.has(sentence.word(at))
  for verb in at + 1..sentence.phrase_end(at) {
    subject = subject_in_phrase(sentence, verb) else continue
    if goes_on(sentence, ending) or (may_be_name and is_only_speech(sentence, verb + 1, :period)) {
      return tag_of(sentence, subject, verb)
    }
  }

  none
}

pub fn before(sentence: Sentence, previous: PreviousSpeech? = none) -> Tag? {
  last = try sentence.tokens.last()
  if last.is_punctuation() and last.word is not "," | ":" | "—" | "-" { return none }

  found = candidates_in(sentence)
  var rivals = found.filter(it => it.role != :passive).map(it => it.tag)
  if rivals.is_empty() { return found.first()?.tag }

  // Only the quotation before shows that "spat Ida" is a tag.
  if found.last()?.role != :main
      and previous?.tag is some(tag)
      and tag.is_loose
      and sentence.token_at(tag.verb_span.start) is not none {
    rivals.push(tag)
  }

  winner_of(sentence, rivals, previous)
}

// A tag that could lead into the quotation, and the part that its verb has in the sentence.
type Candidate { tag: Tag, role: Role }

type Role =
  | main       // No verb before it need be looked at.
  | in_clause  // As in "when Tom shouted", which an earlier verb may outweigh.
  | passive    // As in "said Ruth, who had been warned", which gives way to any other.

// From the sentence's end, back as far as the first main one.
fn candidates_in(sentence: Sentence) -> List<Candidate> {
  last_heard = last_overheard(sentence)
  var found = List<Candidate>()
  for verb in reverse 0..sentence.tokens.size {
    tag = if last_heard is some(heard) and heard.includes(sentence, verb) {
      overheard_tag(sentence, Overheard { ..heard, verb }, ending_after(sentence, verb))
        else continue
    } else {
      if not leads_into_speech(sentence, verb) { continue }
      leading_tag(sentence, verb) else break
    }

    role = role_of(sentence, verb)
    found.push(Candidate { tag, role })
    if role == :main { break }
  }

  found
}

fn role_of(sentence: Sentence, verb: Int) -> Role {
  if forms_of_be.has(sentence.word(sentence.before_adverbs(verb) - 1)) { return :passive }
  if is_in_clause(sentence, verb) { :in_clause } else { :main }
}

// Punctuation that's all that follows a verb ties it to the quotation, as a comma would.
fn ending_after(sentence: Sentence, verb: Int) -> Ending {
  if verb + 2 == sentence.tokens.size and sentence.pauses_at(verb + 1) { :comma } else { :open }
}

fn last_overheard(sentence: Sentence) -> Overheard? {
  for at in reverse 0..sentence.tokens.size {
    if overheard(sentence, at) is some(heard) { return heard }
  }

  none
}

fn leads_into_speech(sentence: Sentence, verb: Int) -> Bool {
  end = speech_verb_end(sentence, verb) else return false
  if verb == sentence.first_word_at() { return true }

  previous = sentence.word(verb - 1)
  if negations.has(previous) or determiners.has(previous) or previous == "to" { return false }
  is_only_speech(sentence, end, :open)
}

fn leading_tag(sentence: Sentence, verb: Int) -> Tag? {
  if verb == sentence.first_word_at() { return verb_first(sentence, verb, :open) }
  heeding_contrast(sentence, tag_of(sentence, try speaker_of(sentence, verb), verb))
}

// With a comma any verb will do. Otherwise it takes a verb of speech that's about the quotation.
fn overheard_tag(sentence: Sentence, heard: Overheard, ending: Ending) -> Tag? {
  is_participle = speech_participles.has(sentence.word(heard.verb))
  end: Int? = if is_participle { heard.verb + 1 } else { speech_verb_end(sentence, heard.verb) }
  tag = Tag {
    ..tag_of(sentence, heard.speaker, heard.verb),
    is_loose: end is none,
    listener_start: heard.listener_start,
  }

  if ending == :comma { return tag }

  after_verb = try end
  if sentence.word(after_verb) is "something" | "anything" { return none }
  if is_only_speech(sentence, after_verb, ending) { tag } else { none }
}

// Reads "said Ruth", "came Ruth’s voice", "wheezed the porter" or "shot back Ruth".
fn verb_first(sentence: Sentence, verb: Int, ending: Ending) -> Tag? {
  // With a capital, it's more likely an order, as in "Ask Tom."
  word = sentence.word(verb)
  if sentence.tokens[verb].shape != :lower and word is not "said" | "asked" { return none }

  if speech_verb_end(sentence, verb) is some(end)
      and subject_after_verb(sentence, end) is some(subject) {
    return tag_of(sentence, subject, verb)
  }

  is_verb = word.ends_with("ed")
    or word == "came"
    or (word == "was" and sentence.word(verb + 2) == possessive)
  if is_verb and subject_after_verb(sentence, verb + 1) is some(subject) {
    return Tag { ..tag_of(sentence, subject, verb), is_loose: true }
  }

  if ending == :period or not sentence.may_have_verb_at(verb) { return none }
  Tag { ..tag_of(sentence, try name_after_verb(sentence, verb), verb), is_loose: true }
}

// A word that only may be a verb needs a name after it, since anything can pass for a stranger.
fn name_after_verb(sentence: Sentence, verb: Int) -> Mention? {
  at = if particles.has(sentence.word(verb + 1)) { verb + 2 } else { verb + 1 }
  mention = try subject_after_verb(sentence, at)
  if sentence.tokens[at].shape == :capitalized or mention.subject is :named(_) {
    mention
  } else {
    none
  }
}

const particles = word_set("out back in on up")

// Two people speak in "said Ruth and Tom together", but one in "said Ruth and Tom laughed".
fn subject_after_verb(sentence: Sentence, at: Int) -> Mention? {
  mention = try sentence.subject_at(at)
  next = sentence.word(mention.next)
  if mention.subject != :several
      or sentence.pauses_at(mention.next)
      or is_link(next)
      or next == "together" {
    return mention
  }

  sentence.up_to(sentence.phrase_end(at)).mention_at(at)
}

fn speech_verb_end(sentence: Sentence, at: Int) -> Int? {
  match (sentence.word(at), sentence.word(at + 1)) {
    ("went" | "goes", "on") | ("put" | "puts" | "cut" | "cuts" | "broke" | "chimed", "in") => at + 2
    (word, _) => if speech_verbs.has(word) { at + 1 } else { none }
  }
}

// Tells "Tom added quickly" from "Tom added sugar", by what follows the verb. After a period, a
// tag is a slip of punctuation, so it only counts if it's the whole sentence.
fn is_only_speech(sentence: Sentence, after_verb: Int, ending: Ending) -> Bool {
  at = sentence.past_adverbs(after_verb)
  word = sentence.word(at)

  if ending == :period { return at == sentence.tokens.size or word == "." }
  if other_speech.has(word) { return false }
  if not has_other_sense(sentence.word(after_verb - 1)) { return true }
  if word == "to" {
    // "Called to the dog" is speech, though "returned to the table" isn't.
    is_call = sentence.word(after_verb - 1).starts_with("call")
    return is_listener(sentence, at + 1) or (is_call and determiners.has(sentence.word(at + 1)))
  }

  sentence.pauses_at(at) or is_link(word) or is_listener(sentence, at)
}

// After one of these, the verb is about something other than the quotation.
const other_speech = word_set("nothing no that he she they i it if whether")

pub fn is_listener(sentence: Sentence, at: Int) -> Bool {
  objects.has(sentence.word(at)) or sentence.tokens.get(at)?.shape == :capitalized
}

fn tag_of(sentence: Sentence, mention: Mention, verb: Int) -> Tag {
  Tag {
    subject: mention.subject,
    subject_span: mention.span,
    verb_span: sentence.tokens[verb].span,
  }
}
