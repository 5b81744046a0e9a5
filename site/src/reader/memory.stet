// What a reader keeps in mind during one scene, and how that decides the next quotation.
import ../story/cast { CharacterId }
import ../story/scene_marks { Person }
import ./clues { Clues, Pair, Settled, Subject }
import ./leads { goes_to, is_in_pair, is_person, points_at }
import ./scene { heeds_unread_tag, is_bare, obeys_tag }
import ./talking { is_pair }
import ./verdict { Reason, Verdict, Voice }

// Someone is no longer talking once others have taken this many turns without them.
const turns_to_drop_out = 4

pub data Memory {
  // How often the speaker has changed, and what that count was at each voice's latest line.
  turns: Size = 0,
  heard_at: Map<Voice, Size> = Map(),
  last_placed: Voice? = none,
  // This is none at first, and after a line that the reader couldn't place.
  last: Voice? = none,
  asked: CharacterId? = none,
  was_handed_over: Bool = false,
  // Whom a pronoun may mean. To be mentioned is enough, so they needn't all be there.
  present: Set<CharacterId> = Set(),
  // Those who may have left since they last spoke. They take no turn, but still make a crowd.
  missing: Set<Voice> = Set(),
  // The count of turns at the latest line whose tag couldn't be read, or was for several people.
  nameless_at: Size? = none,
  // The same for each "he said" or "she said" that was unclear.
  unclear_at: Map<Subject, Size> = Map(),
}

// Takes in the narration that comes before a quotation.
pub fn Memory.notice(edit self, line: Settled) {
  claim @turns == old @turns and @last_placed == old @last_placed
  claim @nameless_at == old @nameless_at and identical(@unclear_at, old @unclear_at)
  claim @last == old @last and (@asked is none or @asked == old @asked)
  claim every voice: Voice {
    @heard_at.get(voice)
      == if line.changes.departed.has(voice) { none } else { (old @heard_at).get(voice) }
  }

  claim every voice: Voice {
    @missing.has(voice)
      == (((old @missing).has(voice) and not line.changes.entered.has(voice))
        or line.changes.may_have_left.has(voice))
  }

  claim every person: Person { not @knows(person) or (old self).knows(person) }

  changes = line.changes
  for voice in changes.entered { _ = @missing.swap_remove(voice) }
  for voice in changes.may_have_left { @missing.add(voice) }
  for character in line.clues.own.mentioned { @present.add(character) }
  for voice in changes.entered {
    if voice is :member(character) { @present.add(character) }
  }

  for voice in changes.departed {
    if voice is :member(character) { _ = @present.swap_remove(character) }
  }

  @heard_at.retain((voice, _) => not changes.departed.has(voice))
  if @asked is some(asked)
      and (changes.departed.has(:member(asked)) or changes.may_have_left.has(:member(asked))) {
    @asked = none
  }
}

pub fn Memory.remember(edit self, line: Settled, verdict: Verdict) {
  claim if verdict.voice() is some(speaking) {
    @last == speaking
      and @asked == line.clues.own.addressed.last()
      and @last_placed == speaking
      and @turns == old @turns + (if old @last_placed == speaking { 0 } else { 1 })
      and @heard_at.get(speaking) == @turns
  } else {
    @turns == old @turns and @last_placed == old @last_placed
  }

  claim every other: Voice {
    verdict.voice() == other or @heard_at.get(other) == (old @heard_at).get(other)
  }

  claim every voice: Voice {
    @missing.has(voice) == ((old @missing).has(voice) and verdict.voice() != voice)
  }

  claim @nameless_at
    == if verdict is :unclear(:unread_tag | :several) { some(@turns) } else { old @nameless_at }

  claim every tag: Subject {
    @unclear_at.get(tag)
      == if verdict is :unclear(_) and tag is :pronoun(_) and line.clues.own.tag == tag {
        some(@turns)
      } else {
        (old @unclear_at).get(tag)
      }
  }

  claim every person: Person {
    if @knows(person) {
      (old self).knows(person) or goes_to(verdict, person) or points_at(line.clues, person)
    }
  }

  if verdict is not :unclear(:phrase) { @hear(line, verdict) }
  if verdict is :unclear(:unread_tag | :several) { @nameless_at = @turns }
  if verdict is :unclear(_) and line.clues.own.tag is some(tag) and tag is :pronoun(_) {
    @unclear_at[tag] = @turns
  }
}

fn Memory.hear(edit self, line: Settled, verdict: Verdict) {
  @last = verdict.voice()
  @asked = line.clues.own.addressed.last()
  @was_handed_over = line.is_handed_over
  for character in line.clues.own.addressed { @present.add(character) }
  if verdict.speaker() is some(speaker) { @present.add(speaker) }

  voice = verdict.voice() else return
  if @last_placed != voice { @turns += 1 }
  @last_placed = voice
  @heard_at[voice] = @turns
  _ = @missing.swap_remove(voice)
}

pub fn Memory.judge(self, clues: Clues, pair: Pair?) -> Verdict {
  claim obeys_tag(clues, result)
  claim heeds_unread_tag(clues, result)
  claim if result is :heard(speaker, reason) and clues.own.addressed.has(speaker) {
    reason is :tag | :same_paragraph | :runs_on | :runs_into_tag
  }

  claim if clues.stranger_before is none
      and clues.resolved_tag() is some(:pronoun(fits))
      and @only_fit(fits, clues, pair) is some(speaker) {
    result == :heard(speaker, :pronoun)
  }

  claim if result is :heard(speaker, :answer | :handed_over) { @asked == speaker }
  claim if result is :heard(speaker, :presses_on) {
    @is_talking(:member(speaker)) and not @missing.has(:member(speaker))
  }

  claim if result is :heard(_, :turn_taking(_) | :two_alone(_) | :address) { not @may_have_third() }
  claim if result is :heard(speaker, :two_alone(partner)) {
    @are_alone(pair, partner, :member(speaker))
      and not @has_third_pronoun(:member(speaker), partner)
  }

  claim if result is :heard(speaker, :turn_taking(partner)) {
    @are_only_talkers(:member(speaker), partner)
      and not @has_third_pronoun(:member(speaker), partner)
  }

  claim if result is :heard(speaker, :address) {
    any partner: Voice {
      @are_only_talkers(:member(speaker), partner)
        or @are_alone(pair, partner, :member(speaker))
        or @are_alone(pair, :member(speaker), partner)
    }
  }

  claim every next: CharacterId {
    if is_bare(clues)
        and @asked is none
        and @last is some(last)
        and @are_only_talkers(:member(next), last)
        and not (@missing.has(:member(next)) or @missing.has(last) or @may_have_third())
        and not @has_third_pronoun(:member(next), last) {
      result == :heard(next, :turn_taking(last))
    }
  }

  claim every next: CharacterId {
    if is_bare(clues)
        and @asked is none
        and @last is some(last)
        and @are_alone(pair, last, :member(next))
        and not (@may_have_third() or @has_third_pronoun(:member(next), last)) {
      result == :heard(next, :two_alone(last))
    }
  }

  claim every person: Person {
    if goes_to(result, person) {
      @knows(person) or points_at(clues, person) or is_in_pair(pair, person)
    }
  }

  if clues.own.has_disputed_speaker and clues.nearest_tag() is none { return :unclear(:unread_tag) }

  verdict = @by_tag_or_guess(clues, pair)
  name = clues.stranger_before else return verdict
  @after_stranger(:stranger(name), verdict, clues)
}

// After a sentence about a stranger, it takes a name to give a line to one of the cast. `usual` is
// the verdict that the line would have had.
fn Memory.after_stranger(self, stranger: Voice, usual: Verdict, clues: Clues) -> Verdict {
  tag = clues.resolved_tag()
  if clues.own.place == :phrase or tag is some(:named(_) | :stranger(_) | :several) { return usual }

  if clues.own.named_after is some(actor) and not clues.own.addressed.has(actor) {
    is_unfit = tag is some(:pronoun(fits)) and not fits.has(actor)
    if not is_unfit { return :heard(actor, :action) }
  }

  // A newcomer takes the floor, unless one of the cast has as good a claim. To count the line as
  // the stranger's then would give the next turn to the wrong person.
  has_rival = @asked is not none or (tag is some(:pronoun(fits)) and @has_in_mind(fits))
  is_entrance = clues.own.place == :new_turn and not @is_talking(stranger)
  if is_entrance and not has_rival and not clues.own.has_unread_tag {
    return stranger.because(:lead_in)
  }

  if usual is :heard(expected, _) { :unclear(:torn(stranger, :member(expected))) } else { usual }
}

fn Memory.by_tag_or_guess(self, clues: Clues, pair: Pair?) -> Verdict {
  if clues.own.tag is some(subject) { return @by_tag(subject, :tag, clues, pair) }
  if clues.own.later_tag is some(subject) { return @by_tag(subject, :same_paragraph, clues, pair) }
  if clues.nearest_tag() is some(subject) { return @by_tag(subject, :runs_into_tag, clues, pair) }
  @guess(clues, pair)
}

fn Memory.by_tag(self, subject: Subject, reason: Reason, clues: Clues, pair: Pair?) -> Verdict {
  match subject {
    :named(speaker) => :heard(speaker, reason)
    :stranger(name) => :unclear(:stranger(name))
    :several => :unclear(:several)
    :pronoun(fits) => @by_pronoun(fits, clues, pair)
  }
}

// A guess may choose among the people whom "she" could be, and no others.
fn Memory.by_pronoun(self, fits: [CharacterId], clues: Clues, pair: Pair?) -> Verdict {
  if clues.resolved_tag() is some(:named(named)) { return :heard(named, :same_paragraph) }
  if @only_fit(fits, clues, pair) is some(speaker) { return :heard(speaker, :pronoun) }

  guess = @guess(clues, pair)
  match guess {
    :heard(speaker, _) if fits.has(speaker) => guess
    // A stranger's first turn is no reason to take a pronoun from those whom it's known to fit.
    :unclear(:stranger(name))
      if @companion(pair) == :stranger(name) and @has_in_mind(fits) and not clues.points_to(name) =>
        :unclear(:pronoun)
    :unclear(:stranger(_)) | :unclear(:follows_unclear) | :unclear(:unread_tag) => guess
    else => :unclear(:pronoun)
  }
}

fn Memory.has_in_mind(self, fits: [CharacterId]) -> Bool {
  fits.any(character => @present.has(character))
}

fn Memory.only_fit(self, fits: [CharacterId], clues: Clues, pair: Pair?) -> CharacterId? {
  // Nothing says what a stranger's pronoun is, so it could be this one.
  if @talkers().any(voice => voice is :stranger(_)) { return none }

  possible = fits.filter(character => not clues.own.addressed.has(character))
  here = possible.filter(character => @present.has(character))
  if here.size == 1 { return here[0] }
  if possible.size == 1 and @companion(pair) is not some(:stranger(_)) { possible[0] } else { none }
}

// The guesses, from the strongest to the weakest.
fn Memory.guess(self, clues: Clues, pair: Pair?) -> Verdict {
  if clues.own.has_disputed_speaker { return :unclear(:unread_tag) }

  match clues.own.place {
    :phrase => return :unclear(:phrase)
    :same_paragraph if clues.own.has_unread_tag and @last is none => return :unclear(:unread_tag)
    :same_paragraph => return @same_speaker(:same_paragraph)
    :runs_on if not clues.own.has_unread_tag => return @same_speaker(:runs_on)
    :runs_on | :new_turn => {}
  }

  if @identify(clues.own.action, clues, pair) is some(actor) { return actor.because(:action) }

  // The rest look outside the paragraph, and the tag that wasn't read may well say otherwise.
  if clues.own.has_unread_tag { return :unclear(:unread_tag) }
  if @is_unanswered(clues) { return @same_speaker(:presses_on) }

  expected = @by_conversation(clues, pair)
  actor = @identify(clues.lead_in, clues, pair) else return expected

  // A newcomer's entrance takes the floor. Anyone else may only be reacting to the last line.
  is_entrance = not @is_talking(actor) and @asked is none
  if not is_entrance and expected.voice() is some(other) and other != actor {
    return :unclear(:torn(actor, other))
  }

  actor.because(:lead_in)
}

fn Memory.same_speaker(self, reason: Reason) -> Verdict {
  last = @last else return :unclear(:follows_unclear)
  last.because(reason)
}

// Who a sentence's subject is, if they could be the speaker. Nobody calls themselves by name.
fn Memory.identify(self, subject: Subject?, clues: Clues, pair: Pair?) -> Voice? {
  match try subject {
    :named(character) => if clues.own.addressed.has(character) { none } else { :member(character) }
    :pronoun(fits) => :member(try @only_fit(fits, clues, pair))
    :stranger(name) => :stranger(name)
    :several => none
  }
}

// Whether the only person who might have answered the last line has kept silent.
fn Memory.is_unanswered(self, clues: Clues) -> Bool {
  silent = @identify(clues.silent, Clues {}, none) else return false
  last = @last else return false
  if not @is_talking(last) or @missing.has(last) or @may_have_third() { return false }
  if @has_third_pronoun(last, silent) { return false }
  if silent == last or is_among(last, clues.own.addressed) { return false }
  @talkers().all(voice => voice == last or voice == silent)
}

fn Memory.by_conversation(self, clues: Clues, pair: Pair?) -> Verdict {
  claim if result is :heard(speaker, :address) {
    any partner: Voice {
      @are_only_talkers(:member(speaker), partner)
        or @are_alone(pair, partner, :member(speaker))
        or @are_alone(pair, :member(speaker), partner)
    }
  }

  // Whoever has just kept silent has let their turn go by.
  if clues.silent is not none { return :unclear(:open_floor) }
  if @asked is some(asked) and not clues.own.addressed.has(asked) {
    return :heard(asked, if @was_handed_over { :handed_over } else { :answer })
  }

  talkers = @talkers()
  match talkers.size {
    0 => :unclear(:no_one_yet)
    1 => match @companion(pair) {
      some(other) => @between(talkers[0], other, clues)
      none => :unclear(:alone(talkers[0]))
    }
    2 => @between(talkers[0], talkers[1], clues)
    else => :unclear(:crowd(talkers))
  }
}

// Whoever is alone with the scene's one talker, and so is talking too.
fn Memory.companion(self, pair: Pair?) -> Voice? {
  claim if result is some(voice) {
    is_in_pair(pair, voice.person()) and any first: Voice { @is_talking(first) }
  }

  (one, other) = try pair
  [talker] = @talkers() else return none
  if one == other {
    none
  } else if talker == one {
    other
  } else if talker == other {
    one
  } else {
    none
  }
}

fn Memory.between(self, one: Voice, other: Voice, clues: Clues) -> Verdict {
  if @missing.has(one) or @missing.has(other) { return :unclear(:open_floor) }
  if @may_have_third() or @has_third_pronoun(one, other) { return :unclear(:third_voice) }
  if @last == one { return @take_turn(other, one, clues) }
  if @last == other { return @take_turn(one, other, clues) }

  // A reader who has lost the count gets it back when one of the two names the other.
  match (is_among(one, clues.own.addressed), is_among(other, clues.own.addressed)) {
    (true, false) => other.because(:address)
    (false, true) => one.because(:address)
    else => :unclear(if @last is none { :follows_unclear } else { :open_floor })
  }
}

fn Memory.take_turn(self, next: Voice, last: Voice, clues: Clues) -> Verdict {
  if next is :member(character) and clues.own.addressed.has(character) {
    return :unclear(:out_of_turn(character))
  }

  // The last speaker may have left and come back, and then their line is no cue.
  if not @is_talking(last) { return :unclear(:alone(next)) }
  next.because(if @is_talking(next) { :turn_taking(last) } else { :two_alone(last) })
}

fn Memory.talkers(self) -> List<Voice> {
  claim every voice: Voice { result.has(voice) == @is_talking(voice) }
  claim if result is [one, other] {
    @are_only_talkers(one, other) and @are_only_talkers(other, one)
  }

  claim every one: Voice {
    every other: Voice {
      if @are_only_talkers(one, other) { result.size == 2 }
    }
  }

  claim every one: Voice { @is_only_talker(one) == (result == [one]) }

  @heard_at.keys().filter(voice => @is_talking(voice))
}

pub fn Memory.is_talking(self, voice: Voice) -> Bool {
  @heard_at.get(voice) is some(turn) and @turns - turn < turns_to_drop_out
}

pub fn Memory.may_have_third(self) -> Bool {
  @nameless_at is some(turn) and @turns - turn < turns_to_drop_out
}

pub fn Memory.has_third_pronoun(self, one: Voice, other: Voice) -> Bool {
  @unclear_at.any(
    (tag, turn) => @turns - turn < turns_to_drop_out
      and not may_fit(tag, one)
      and not may_fit(tag, other)
  )
}

fn may_fit(tag: Subject, voice: Voice) -> Bool {
  :pronoun(fits) = tag else return true
  voice is :stranger(_) or is_among(voice, fits)
}

pub spec fn Memory.are_only_talkers(self, one: Voice, other: Voice) -> Bool {
  one != other and every voice: Voice { @is_talking(voice) == (voice == one or voice == other) }
}

spec fn Memory.is_only_talker(self, one: Voice) -> Bool {
  every voice: Voice { @is_talking(voice) == (voice == one) }
}

pub spec fn Memory.are_alone(self, pair: Pair?, talker: Voice, other: Voice) -> Bool {
  talker != other
    and is_pair(pair, talker, other)
    and @is_only_talker(talker)
    and not @missing.has(talker)
    and not @missing.has(other)
}

pub spec fn Memory.knows(self, person: Person) -> Bool {
  is_person(@last, person)
    or (@asked is some(id) and person == :character(id))
    or any voice, _ in @heard_at { voice.person() == person }
}

fn is_among(voice: Voice, characters: [CharacterId]) -> Bool {
  voice is :member(character) and characters.has(character)
}
