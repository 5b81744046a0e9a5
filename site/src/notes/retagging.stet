// Ways to change the tag that a line already has, so that it isn't given a second one.
import ../prose/span { Span }
import ../prose/speakers { after_who, verb_position }
import ../prose/subjects { Sentence }
import ../prose/tags { Ending, Tag }
import ../prose/tokens { possessive }
import ../prose/vocabulary {
  body_words, conjunctions, determiners, is_adverb, is_link, is_word_for_person, opens_clause,
  prepositions, speech_verbs,
}
import ../story/cast { CharacterId }
import ./suggestions { Suggestion }
import ./wording { Wording }

// `sentence` is next to the line, and `follows` is how any speech just before it ends. The new tag
// is for `speaker`, and has `verb` if it's a plain one.
pub data Retagging {
  sentence: Sentence,
  follows: Ending?,
  speaker: CharacterId,
  phrasing: Wording,
  verb: Text,
}

// The best come first. Only the name is changed, unless that would spoil the sentence.
pub fn Retagging.of_tag(self, tag: Tag) -> List<Suggestion> {
  verb = @sentence.token_at(tag.verb_span.start) else return []
  subject = @sentence.position_of(tag.subject_span.start)
  after_subject = @sentence.position_of(tag.subject_span.end - 1) + 1
  (start, end) = (min(subject, verb), max(after_subject, verb + 1))

  // "Her" is someone else in "she told her", if "she" may be the one who's meant.
  counts_pronouns = not (tag.subject is :pronoun(fits) and fits.has(@speaker))
  mentions = @mentions(@clause_start(start), subject, counts_pronouns)
    + @mentions(after_subject, @clause_end(end), counts_pronouns)
  listeners = mentions.filter(at => @is_spoken_to(at, start, end))
  tag_end = @tag_end(max(end, listeners.last() else end))
  if tag.listener_start is some(byte) { return @plain(@sentence.position_of(byte), tag_end) }

  // In "Ruth looked at Tom, who said", Tom is also looked at, so his name has to stay.
  is_own_subject = tag.has_verb_first() or verb_position(@sentence, after_subject) == verb
  is_topic = @sentence.actor()?.span == tag.subject_span or @sentence.word(subject - 2) == "it"
  if not is_own_subject and not is_topic and after_who(@sentence, after_subject) is some(next) {
    return @new_clause(
      if verb_position(@sentence, next) == verb { next - 1 } else { verb },
      tag_end,
    )
  }

  rewritten = if is_own_subject {
    @plain(if listeners.any(at => at < start) { @with_opening(start) } else { start }, tag_end)
  } else {
    @new_clause(verb, tag_end)
  }

  // A new clause keeps what comes before it, as in "Ida waited until Tom said".
  needs_clause = mentions.any(at => at < verb) and (not is_own_subject or @follows_joint(start))
  can_rename = listeners.is_empty() and not needs_clause and @suits_new_subject(tag, is_own_subject)
  drafts = if can_rename { [@renamed(tag)] + rewritten } else { rewritten }
  drafts.map(draft => @keeping_actor(draft, tag, tag_end))
}

// A new name would spoil "Tom’s voice broke" and "they said together". And the page can make "I
// say" into "Ruth says", but not "I sigh" or "I turn and say".
fn Retagging.suits_new_subject(self, tag: Tag, is_own_subject: Bool) -> Bool {
  (verb, last) =
    (@sentence.position_of(tag.verb_span.start), @sentence.position_of(tag.subject_span.end - 1))
  phrase = @sentence.tokens[min(verb, last)..@sentence.phrase_end(max(verb, last))]
  is_plural = tag.subject == :several or @sentence.word(last) == "they"
  if is_plural and phrase.any(token => token.word is "all" | "both" | "together" | "unison") {
    return false
  }

  if tag.is_loose and not tag.has_verb_first() and body_words.has(@sentence.word(last)) {
    return false
  }

  not @changes_verbs(tag) or (is_own_subject and speech_verbs.has(@sentence.word(verb)))
}

// Whether the old subject's verbs may need another ending for the new one.
fn Retagging.changes_verbs(self, tag: Tag) -> Bool {
  verb = @sentence.word(@sentence.position_of(tag.verb_span.start))
  was_third = tag.subject != :several
    and @sentence.word(@sentence.position_of(tag.subject_span.start)) is not "i" | "you" | "they"
  if was_third { return @phrasing.is_narrator and verb.ends_with("s") }
  not @phrasing.is_narrator and not verb.ends_with("ed") and verb is not "said" | "told" | "began"
}

// For a line whose tag wasn't found. "The waiter spat" has to go, and so does "turning to Tom" if
// the line is Tom's.
pub fn Retagging.of_words_after(self) -> List<Suggestion> {
  start = @sentence.first_word_at()
  has_listener = @sentence.tokens.get(start)?.shape == :lower
    and @mentions(start, @sentence.phrase_end(start), true).any(at => @is_faced(at))
  if @passes_for_tag() or has_listener { @over_first_phrase() } else { [] }
}

// "Ruth spat," is a tag in the middle of a speech. Before one it may be an action, so it's kept.
pub fn Retagging.of_words_before(self) -> List<Suggestion> {
  last = @sentence.tokens[@sentence.tokens.size - 1]
  if last.word is not "," | ":" { return [] }
  if @passes_for_tag() and @clause_end(0) == @sentence.tokens.size { return @over_first_phrase() }
  if @sentence.actor() is none and @sentence.word(0) != "the" { return [] }
  [Suggestion { replaced: last.span, text: ", and {@phrasing.name} {@verb}{last.word}" }]
}

fn Retagging.passes_for_tag(self) -> Bool {
  @follows is some(ending) and tags.passes_for_tag(@sentence, ending)
}

fn Retagging.over_first_phrase(self) -> List<Suggestion> {
  start = @sentence.first_word_at()
  var end = @sentence.phrase_end(start)

  // The verb is still to come in "the waiter, who was tired, spat".
  has_aside = @sentence.word(end) == "," and (end == start + 1 or @sentence.word(end + 1) == "who")
  if has_aside
      and @sentence.tokens[end + 1..].find_where(token => token.word == ",") is some(aside)
      and @sentence.may_have_verb_at(end + aside + 2) {
    end = @sentence.phrase_end(end + aside + 2)
  }

  listener = @mentions(end, @clause_end(end), true).last_where(at => @is_spoken_to(at, start, end))
  @plain(start, @tag_end(listener else end))
}

// Keeps the novelist's own verb, and changes whom it's about.
fn Retagging.renamed(self, tag: Tag) -> Suggestion {
  (subject, verb, paragraph) = (tag.subject_span, tag.verb_span, @sentence.paragraph)
  agreeing = @phrasing.agreeing(verb.cut_from(paragraph))
  if tag.has_verb_first() {
    whole_verb = agreeing + paragraph[verb.end..subject.start].trim_end()
    return Suggestion { replaced: verb.through(subject), text: @phrasing.verb_first(whole_verb) }
  }

  Suggestion {
    replaced: subject.through(verb),
    text: @phrasing.name_after(paragraph[..subject.start])
      + paragraph[subject.end..verb.start]
      + agreeing,
  }
}

fn Retagging.plain(self, start: Int, end: Int) -> List<Suggestion> {
  if @follows_joint(start) { return @new_clause(start, end) }

  replaced = @sentence.tokens[start].span.through(@sentence.tokens[end - 1].span)
  before = @sentence.paragraph[..replaced.start]
  text = if start == @sentence.first_word_at() and @follows is some(:comma | :open) {
    @phrasing.verb_first(@verb)
  } else {
    "{@phrasing.name_after(before)} {@verb}"
  }

  [Suggestion { replaced, text }]
}

// Keeps what happens before the tag, so that "Ruth turned to Tom and said" becomes "Ruth turned to
// Tom, who said". Reading them back shows which of these is the speaker's.
fn Retagging.new_clause(self, start: Int, end: Int) -> List<Suggestion> {
  var at = start
  while at > 1
      and not is_joint(@sentence.word(at))
      and (is_adverb(@sentence.word(at - 1)) or @sentence.word(at - 1) == "had") {
    at -= 1
  }

  while at > 1 and (is_joint(@sentence.word(at - 1)) or @sentence.word(at - 1) == ",") { at -= 1 }

  replaced = Span {
    start: @sentence.tokens[at - 1].span.end,
    end: @sentence.tokens[end - 1].span.end,
  }

  ["and", "who", "and {@phrasing.name}"].map(subject => Suggestion {
    replaced,
    text: ", {subject} {@verb}",
  })
}

// It's still Ruth who does the rest of "said Ruth, and handed Tom the keys", and the narrator
// who does the rest of "I say, and turn away".
fn Retagging.keeping_actor(self, draft: Suggestion, tag: Tag, tag_end: Int) -> Suggestion {
  next = @clause_end(tag_end) + 1
  if not conjunctions.has(@sentence.word(next - 1))
      or not @sentence.may_have_verb_at(next)
      or (@mentions(next, @clause_end(next), false).is_empty() and not @changes_verbs(tag)) {
    return draft
  }

  between = Span { start: draft.replaced.end, end: @sentence.tokens[next].span.start }
  Suggestion {
    replaced: draft.replaced.through(between),
    text: "{draft.text}{between.cut_from(@sentence.paragraph)}{tag.subject_span.cut_from(@sentence.paragraph)} ",
  }
}

// "Turning to Tom, Ruth said" is all one tag, but "When Tom came in, Ruth said" isn't.
fn Retagging.with_opening(self, start: Int) -> Int {
  opening = @clause_start(start)
  word = @sentence.word(opening)
  is_phrase = word.ends_with("ing") or (prepositions.has(word) and not opens_clause(word))
  if is_phrase and @sentence.phrase_end(opening) + 1 >= start { opening } else { start }
}

// A tag runs to the end of its phrase, and on through the "and said" of "turned to Tom and said".
fn Retagging.tag_end(self, within: Int) -> Int {
  end = @sentence.phrase_end(within)
  goes_on = @sentence.word(end) == "and" and speech_verbs.has(@sentence.word(end + 1))
  if goes_on { @sentence.phrase_end(end + 1) } else { end }
}

// The positions of the words that stand for the one who's meant.
fn Retagging.mentions(self, start: Int, end: Int, counts_pronouns: Bool) -> List<Int> {
  var found = List<Int>()
  for at in start..end {
    next = @sentence.word(at + 1)
    stands_alone = @sentence.pauses_at(at + 1) or is_link(next) or is_adverb(next)
    is_meant = match @sentence.object_at(at)?.subject {
      some(:named(id)) => id == @speaker
      some(:pronoun(fits)) => counts_pronouns and stands_alone and fits.has(@speaker)
      else => @sentence.tokens[at].character == @speaker
    }

    if is_meant { found.push(at) }
  }

  found
}

// Whether a mention shows whom the tag at `start..end` is said to, as in "told Tom", "said to Tom"
// and "said, turning to Tom". Any other is only narration.
fn Retagging.is_spoken_to(self, at: Int, start: Int, end: Int) -> Bool {
  (object, own_end) = (@object_start(at), @sentence.phrase_end(end))
  if at < end or object > own_end {
    phrase = @sentence.phrase_start(object)
    is_beside_tag = @sentence.phrase_end(at) + 1 >= start and phrase <= own_end + 1
    return is_beside_tag and @sentence.pauses_at(phrase - 1) and @is_faced(at)
  }

  if @sentence.word(at + 1) == possessive { return false }

  // As in "pleaded with Tom" and "demanded of Tom".
  previous = @sentence.word(object - 1)
  object == end
    or is_toward(previous)
    or (previous is "with" | "of" and object == end + 1 and @sentence.parts_phrases(at + 1))
}

// Whether its phrase is no more than "turning to Tom" or "looking quickly up at Tom".
fn Retagging.is_faced(self, at: Int) -> Bool {
  object = @object_start(at)
  if not is_toward(@sentence.word(object - 1)) or @sentence.word(at + 1) == possessive {
    return false
  }

  @sentence.tokens[@sentence.phrase_start(object)..object].count(
    token => not is_adverb(token.word) and not prepositions.has(token.word)
  ) <= 1
}

// That's the first word of "Ida and Tom" or "her brother Tom".
fn Retagging.object_start(self, name: Int) -> Int {
  var at = name
  while @sentence.word(at - 1) is "and" | "," and @sentence.is_name_at(at - 2) { at -= 2 }
  if is_word_for_person(@sentence.word(at - 1)) and determiners.has(@sentence.word(at - 2)) {
    at - 2
  } else {
    at
  }
}

fn Retagging.follows_joint(self, at: Int) -> Bool {
  at > @sentence.first_word_at() + 1 and is_joint(@sentence.word(at - 1))
}

fn Retagging.clause_start(self, within: Int) -> Int {
  joint = @sentence.tokens[..within].find_last_where(
    token => conjunctions.has(token.word) or token.word == ";"
  )
  if joint is some(at) { at + 1 } else { @sentence.first_word_at() }
}

// A clause runs on through "told Ida and Tom," and "smiling and looking at Tom".
fn Retagging.clause_end(self, within: Int) -> Int {
  for at in within..@sentence.tokens.size {
    if not is_joint(@sentence.word(at)) { continue }
    is_last_name =
      @sentence.tokens.get(at + 1)?.character is not none and @sentence.pauses_at(at + 2)
    if not is_last_name and not @sentence.word(at + 1).ends_with("ing") { return at }
  }

  @sentence.tokens.size
}

fn is_joint(word: Str) -> Bool {
  conjunctions.has(word) or opens_clause(word) or word is ";" | "who"
}

fn is_toward(word: Str) -> Bool { word is "to" | "at" | "toward" | "towards" }
