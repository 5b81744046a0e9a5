// Decides for each of a paragraph's quotations whether it's speech, and which tag is its own.
import unicode
import ./disputes { PreviousSpeech }
import ./people { has_rival_subjects }
import ./subjects { Sentence }
import ./tags { Ending, Tag, Tail }
import ./tokens { possessive }
import ./vocabulary { determiners, speech_verbs }

pub data Tagging {
  finding: Finding,
  tail: Tail,
  // Whether its sentence has a tag so far, which may be an earlier quotation's.
  is_in_tagged_sentence: Bool,
}

pub type Finding =
  | tagged(Tag)
  | untagged
  | disputed  // The sentence that leads into it leaves open who does the saying.
  | phrase    // It's part of the narrator's own sentence.

pub fn Tagging.tag(self) -> Tag? {
  if @finding is :tagged(tag) { tag } else { none }
}

// `words` are a quotation's, with the sentences on each side. `last` is for the quotation before.
pub fn Tagging.new(before: [Sentence], words: Str, after: [Sentence], last: Tagging?) -> Tagging {
  ending = tags.ending_of(words)
  (following, tail) = tail_of(after, ending)
  previous = last?.tag().map(tag => PreviousSpeech { tag, is_resumed: starts_in_lower_case(words) })
  nearby = tag_between(before, ending, following, previous)
  follows_tag =
    last is some(it) and it.is_in_tagged_sentence and it.tail != :ended and before.size == 1

  finding: Finding = if may_be_phrase(nearby, before, ending, tail)
      and is_embedded(before, words, after) {
    :phrase
  } else if nearby is some(tag) {
    if tag.is_disputed { :disputed } else { :tagged(tag) }
  } else if not follows_tag and is_led_by_rivals(before) {
    :disputed
  } else {
    :untagged
  }

  Tagging { finding, tail, is_in_tagged_sentence: follows_tag or finding is :tagged(_) }
}

// The tag that follows a quotation, and what kind of words those are.
fn tail_of(after: [Sentence], ending: Ending) -> (Tag?, Tail) {
  sentence = after.first() else return (none, :ended)
  tag = tags.after(sentence, ending) else return (none, tags.unread_tail(sentence, ending))
  (tag, :read_tag)
}

// A quotation can lie between two tags. A comma ties it to the one after, as in
// “No,” said Ruth, “Yes,” spat Tom. Otherwise the one before has already claimed it, as in
// Ruth said, “No,” kissed Tom, and left.
fn tag_between(
  before: [Sentence],
  ending: Ending,
  following: Tag?,
  previous: PreviousSpeech?,
) -> Tag? {
  if ending == :comma and following is some(tag) and not tag.is_loose { return tag }

  sentence = before.last() else return following
  leading = tags.before(sentence, previous: previous) else return following
  is_outbid = leading == previous?.tag
    and ending == :comma
    and following is some(tag)
    and tag.has_verb_first()
  if is_outbid { following } else { leading }
}

// A verb of speech shows that it's speech, unless it stands where a noun is due and no comma ties
// it to a tag.
fn may_be_phrase(nearby: Tag?, before: [Sentence], ending: Ending, tail: Tail) -> Bool {
  tag = nearby else return true
  tag.is_loose or (awaits_noun(before) and not (ending == :comma and tail == :read_tag))
}

fn is_led_by_rivals(before: [Sentence]) -> Bool {
  before.last() is some(sentence) and sentence.ends_in_comma() and has_rival_subjects(sentence)
}

// Whether quoted words are part of the narrator's own sentence, as a title or a sneer is.
fn is_embedded(before: [Sentence], words: Str, after: [Sentence]) -> Bool {
  var rest = words
  ends_bare = rest.next_back() is some(last) and unicode.is_letter(last)
  follows_word =
    before.last() is some(sentence) and not sentence.pauses_at(sentence.tokens.size - 1)
  leads_on = after.first() is some(sentence) and sentence.tokens[0].shape == :lower
  (follows_word and (starts_in_lower_case(words) or ends_bare)) or (ends_bare and leads_on)
}

fn starts_in_lower_case(words: Str) -> Bool {
  var rest = words
  rest.next_char() is some(first) and unicode.is_lower(first)
}

// "Asked about the" awaits one, but "whispered a" leads into speech, and so may "said to her".
fn awaits_noun(before: [Sentence]) -> Bool {
  sentence = before.last() else return false
  last = sentence.tokens.size - 1
  word = sentence.word(last)
  ((determiners.has(word) and word != "her") or word == "so-called" or word == possessive)
    and not speech_verbs.has(sentence.word(last - 1))
}
