// Who is talking, as the rules define it. This looks back over the scene and knows nothing of the
// reader's memory, so that the claims in scene.stet can hold the one to the other.
import ./clues { Pair, Settled, Subject }
import ./verdict { Verdict, Voice }

// Throughout, `earlier` has the verdicts on the scene's first lines, and the question is about the
// line that comes next.
pub spec fn are_only_talkers(
  scene: [Settled],
  earlier: [Verdict],
  one: Voice,
  other: Voice,
) -> Bool {
  one != other
    and not may_have_third(earlier)
    and not may_be_gone(scene, earlier, one)
    and not may_be_gone(scene, earlier, other)
    and every voice: Voice {
      is_talking(scene, earlier, voice) == (voice == one or voice == other)
    }
}

// Of two who are alone, one is talking, and that makes both.
pub spec fn are_alone(scene: [Settled], earlier: [Verdict], talker: Voice, other: Voice) -> Bool {
  talker != other
    and scene.get(earlier.size) is some(line)
    and is_pair(line.pair, talker, other)
    and not may_have_third(earlier)
    and not may_be_gone(scene, earlier, talker)
    and not may_be_gone(scene, earlier, other)
    and every voice: Voice { is_talking(scene, earlier, voice) == (voice == talker) }
}

pub spec fn is_pair(pair: Pair?, one: Voice, other: Voice) -> Bool {
  pair == (one, other) or pair == (other, one)
}

// What's known of the earlier lines doesn't depend on the clues of a later one.
pub proof fn looks_only_back(scene: [Settled], next: Settled, earlier: [Verdict]) {
  require earlier.size <= scene.size
  claim every voice: Voice {
    latest_turn(scene + [next], earlier, voice) == latest_turn(scene, earlier, voice)
  }

  claim every voice: Voice {
    was_missing(scene + [next], earlier, voice) == was_missing(scene, earlier, voice)
  }

  claim every tag: Subject {
    turns_since_unclear(scene + [next], earlier, tag) == turns_since_unclear(scene, earlier, tag)
  }

  if earlier.size > 0 { looks_only_back(scene, next, earlier[..earlier.size - 1]) }
}

// Someone is talking from their first line until they leave, or others have taken four turns.
pub spec fn is_talking(scene: [Settled], earlier: [Verdict], voice: Voice) -> Bool {
  latest_turn(scene, earlier, voice) > 0
    and turns_in(earlier) - latest_turn(scene, earlier, voice) < 4
    and not leaves_before(scene, earlier.size, voice)
}

// A tag that couldn't be read, or is for several people, may be a third speaker's. They'd be
// talking for as long as anyone else.
pub spec fn may_have_third(earlier: [Verdict]) -> Bool {
  turns_since_nameless(earlier) is some(turns) and turns < 4
}

pub spec fn turns_since_nameless(earlier: [Verdict]) -> Int? {
  last = try earlier.last()
  if last is :unclear(:unread_tag | :several) { return 0 }
  before = earlier[..earlier.size - 1]
  (try turns_since_nameless(before)) + turns_in(earlier) - turns_in(before)
}

// Whether a line in the last four turns was unclear, and its tag's pronoun fits neither of the two.
pub spec fn has_third_pronoun(
  scene: [Settled],
  earlier: [Verdict],
  one: Voice,
  other: Voice,
) -> Bool {
  any tag: Subject {
    turns_since_unclear(scene, earlier, tag) is some(turns)
      and turns < 4
      and rules_out(tag, one)
      and rules_out(tag, other)
  }
}

// Any pronoun may be a stranger's.
spec fn rules_out(tag: Subject, voice: Voice) -> Bool {
  tag is :pronoun(fits) and voice is :member(character) and not fits.has(character)
}

// How many turns have been taken since the latest unclear line that had this pronoun in its tag.
pub spec fn turns_since_unclear(scene: [Settled], earlier: [Verdict], tag: Subject) -> Int? {
  last = try earlier.last()
  before = earlier[..earlier.size - 1]
  if last is :unclear(_) and tag is :pronoun(_) and scene.get(before.size)?.clues.own.tag == tag {
    return 0
  }

  (try turns_since_unclear(scene, before, tag)) + turns_in(earlier) - turns_in(before)
}

pub spec fn has_spoken_and_stayed(scene: [Settled], earlier: [Verdict], voice: Voice) -> Bool {
  any spoke in 0..earlier.size {
    earlier[spoke].voice() == voice
      and every at in spoke + 1..=earlier.size { not leaves_before(scene, at, voice) }
  }
}

// Whether an exit since a voice's latest line could have been theirs, and they haven't come in
// since.
pub spec fn may_be_gone(scene: [Settled], earlier: [Verdict], voice: Voice) -> Bool {
  is_missing_at(scene, earlier.size, voice, was_missing(scene, earlier, voice))
}

pub spec fn was_missing(scene: [Settled], earlier: [Verdict], voice: Voice) -> Bool {
  last = earlier.last() else return false
  before = earlier[..earlier.size - 1]
  last.voice() != voice
    and is_missing_at(scene, before.size, voice, was_missing(scene, before, voice))
}

// Which turn was a voice's latest, counting from 1. It's 0 if they've had none, or have left since.
pub spec fn latest_turn(scene: [Settled], earlier: [Verdict], voice: Voice) -> Int {
  claim result == 0 or any spoke in 0..earlier.size {
    earlier[spoke].voice() == voice
      and every at in spoke + 1..earlier.size { not leaves_before(scene, at, voice) }
  }

  last = earlier.last() else return 0
  if last.voice() == voice { return turns_in(earlier) }
  if leaves_before(scene, earlier.size - 1, voice) { return 0 }
  latest_turn(scene, earlier[..earlier.size - 1], voice)
}

// A turn is a run of one voice's lines. A line that the reader couldn't place is nobody's turn.
pub spec fn turns_in(earlier: [Verdict]) -> Int {
  claim result >= if latest_voice(earlier) is none { 0 } else { 1 }

  last = earlier.last() else return 0
  before = earlier[..earlier.size - 1]
  is_new_turn = last.voice() is some(voice) and latest_voice(before) != voice
  turns_in(before) + if is_new_turn { 1 } else { 0 }
}

pub spec fn latest_voice(earlier: [Verdict]) -> Voice? {
  last = try earlier.last()
  if last.voice() is none { latest_voice(earlier[..earlier.size - 1]) } else { last.voice() }
}

spec fn leaves_before(scene: [Settled], at: Int, voice: Voice) -> Bool {
  scene.get(at) is some(line) and line.changes.departed.has(voice)
}

spec fn is_missing_at(scene: [Settled], at: Int, voice: Voice, was_already: Bool) -> Bool {
  changes = scene.get(at)?.changes else return was_already
  changes.may_have_left.has(voice) or (was_already and not changes.entered.has(voice))
}
