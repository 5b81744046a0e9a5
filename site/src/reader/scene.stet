// The rules of the brief, as claims about a whole scene.
import ./clues { Clues, OwnClues, Pair, Settled, Subject }
import ./company { Attendee, Attendees, Company, shows_just }
import ./leads { goes_to, is_in_pair, leads_to, points_at }
import ./memory { Memory }
import ./settling { is_settled, settle }
import ./talking {
  are_alone, is_pair, looks_only_back, are_only_talkers, has_spoken_and_stayed, has_third_pronoun,
  is_talking, latest_turn, latest_voice, may_be_gone, turns_in, turns_since_nameless,
  turns_since_unclear, was_missing,
}
import ./verdict { Reason, Verdict, Voice }
import ../story/cast { CharacterId }
import ../story/scene_marks { Person }

// For each line, its settled clues, the verdict, and who's there.
pub data SceneReading {
  settled: List<Settled>,
  verdicts: List<Verdict>,
  companies: List<Attendees>,
}

// Each scene is read by a call of its own, with an empty memory, so nothing crosses a break.
pub fn read(scene: [Clues]) -> SceneReading {
  // Every quotation gets a verdict.
  claim result.verdicts.size == scene.size and result.companies.size == scene.size

  // The rest are about the clues that were found, with what depends on who's there filled in.
  claim result.settled.size == scene.size
  claim every at in 0..scene.size {
    is_settled(scene[at], result.verdicts[..at], result.settled[at])
  }

  // A speech tag outranks every guess.
  claim every at in 0..scene.size { obeys_tag(result.settled[at].clues, result.verdicts[at]) }

  // A pronoun that fits just one person is as good as their name.
  claim every at in 0..scene.size {
    settles_pronoun(result.settled[..at + 1], result.verdicts[..at], result.verdicts[at])
  }

  // A paragraph is one person's turn, unless its tags say otherwise.
  claim every at in 0..scene.size {
    stays_in_turn(result.settled[..at + 1], result.verdicts[..at], result.verdicts[at])
  }

  // Where a tag couldn't be read, only the line's own paragraph can give it a speaker.
  claim every at in 0..scene.size { heeds_unread_tag(scene[at], result.verdicts[at]) }

  // After a sentence about a stranger, only a name gives a line to one of the cast.
  claim every at in 0..scene.size {
    heeds_stranger(result.settled[at].clues, result.verdicts[at])
  }

  // Turn-taking is assumed only while exactly two people are talking.
  claim every at in 0..scene.size {
    takes_turn_only_of_two(result.settled[..at + 1], result.verdicts[..at], result.verdicts[at])
  }

  // Whatever talking may mean, neither of the two is yet to speak or has been seen to leave.
  claim every at in 0..scene.size {
    takes_turn_only_if_here(result.settled[..at + 1], result.verdicts[..at], result.verdicts[at])
  }

  // Nor have they been joined, within four turns, by an unclear "he" or "she" that's neither of
  // them.
  claim every at in 0..scene.size {
    heeds_third_pronoun(result.settled[..at + 1], result.verdicts[..at], result.verdicts[at])
  }

  // While just two are talking, a bare line does take its turn.
  claim every at in 0..scene.size {
    takes_turn_if_due(result.settled[..at + 1], result.verdicts[..at], result.verdicts[at])
  }

  // So does the first reply of two who are alone.
  claim every at in 0..scene.size {
    replies_if_alone(result.settled[..at + 1], result.verdicts[..at], result.verdicts[at])
  }

  // No guess at a new turn has the speaker calling themselves by name.
  claim every at in 0..scene.size {
    not addresses_itself(result.settled[at].clues, result.verdicts[at])
  }

  // Nobody gets a line for being called, if their name was only an answer.
  claim every at in 0..scene.size {
    answers_only_if_called(result.settled[..at + 1], result.verdicts[..at], result.verdicts[at])
  }

  // A turn goes to someone who's yet to speak only if they're one of exactly two who are shown
  // there.
  claim every at in 0..scene.size {
    takes_first_turn_only_of_pair(
      result.verdicts[..at],
      result.verdicts[at],
      result.companies[at].value,
    )
  }

  claim every at in 0..scene.size {
    is_shown_if_alone(result.verdicts[at], result.companies[at].value)
  }

  // Nobody gets a line until some clue has led to them.
  claim every at in 0..scene.size {
    every person: Person {
      if goes_to(result.verdicts[at], person) { is_led_to(scene, at + 1, person) }
    }
  }

  var memory = Memory {}, company = Company()
  var settled = List<Settled>(), verdicts = List<Verdict>(), companies = List<Attendees>()
  for at in 0..scene.size {
    invariant verdicts.size == at and settled.size == at and companies.size == at
    invariant recalls(memory, settled, verdicts)
    invariant every person: Person {
      if memory.knows(person) or company.has(person) { is_led_to(scene, at, person) }
    }

    invariant every done in 0..at {
      takes_first_turn_only_of_pair(verdicts[..done], verdicts[done], companies[done].value)
    }

    invariant every done in 0..at { heeds_unread_tag(scene[done], verdicts[done]) }
    invariant every done in 0..at { is_shown_if_alone(verdicts[done], companies[done].value) }

    line = settle(scene[at], verdicts, memory, edit company)

    // The memory is still a true summary once the list has this line's clues too.
    proof looks_only_back(settled, line, verdicts)
    settled.push(line)
    verdict = read_next(edit memory, settled, verdicts)
    company.hear(settled[at].clues, verdict, at)
    verdicts.push(verdict)
    companies.push(company.people)
  }

  SceneReading { settled, verdicts, companies }
}

fn read_next(edit memory: Memory, scene: [Settled], earlier: [Verdict]) -> Verdict {
  proved require earlier.size < scene.size and recalls(memory, scene, earlier)
  claim recalls(memory, scene, earlier + [result])
  claim obeys_tag(scene[earlier.size].clues, result)
  claim settles_pronoun(scene, earlier, result)
  claim stays_in_turn(scene, earlier, result)
  claim heeds_unread_tag(scene[earlier.size].clues, result)
  claim heeds_stranger(scene[earlier.size].clues, result)
  claim not addresses_itself(scene[earlier.size].clues, result)
  claim answers_only_if_called(scene, earlier, result)
  claim takes_turn_only_of_two(scene, earlier, result)
  claim takes_turn_only_if_here(scene, earlier, result)
  claim heeds_third_pronoun(scene, earlier, result)
  claim takes_turn_if_due(scene, earlier, result)

  claim replies_if_alone(scene, earlier, result)
  claim takes_first_turn_only_by_pair(scene[earlier.size].pair, earlier, result)
  claim every person: Person {
    if memory.knows(person) or goes_to(result, person) {
      (old memory).knows(person)
        or points_at(scene[earlier.size].clues, person)
        or is_in_pair(scene[earlier.size].pair, person)
    }
  }

  line = scene[earlier.size]
  memory.notice(line)
  prove every voice: Voice {
    memory.is_talking(voice) == is_talking(scene, earlier, voice)
  }

  prove every one: Voice {
    every other: Voice {
      memory.has_third_pronoun(one, other) == has_third_pronoun(scene, earlier, one, other)
    }
  }

  verdict = memory.judge(line.clues, line.pair)
  memory.remember(line, verdict)
  prove (earlier + [verdict])[..earlier.size] == earlier
  verdict
}

// The memory is a true summary of the lines so far.
spec fn recalls(memory: Memory, scene: [Settled], earlier: [Verdict]) -> Bool {
  memory.turns == turns_in(earlier)
    and memory.last_placed == latest_voice(earlier)
    and (match memory.nameless_at {
      some(turn) => turns_since_nameless(earlier) == memory.turns - turn
      none => turns_since_nameless(earlier) is none
    })
    and (every tag: Subject {
      match memory.unclear_at.get(tag) {
        some(turn) => turns_since_unclear(scene, earlier, tag) == memory.turns - turn
        none => turns_since_unclear(scene, earlier, tag) is none
      }
    })
    and (every voice: Voice {
      match memory.heard_at.get(voice) {
        some(turn) => turn > 0 and turn == latest_turn(scene, earlier, voice)
        none => latest_turn(scene, earlier, voice) == 0
      }
    })
    and (every voice: Voice {
      memory.missing.has(voice) == was_missing(scene, earlier, voice)
    })
    and if earlier.last() is some(last) and last.voice() is some(voice) {
      memory.last == voice
        and scene.get(earlier.size - 1)?.clues is some(clues)
        and memory.asked == clues.own.addressed.last()
    } else {
      true
    }
}

// A line's own tag comes first, then one that's later in its paragraph, and then one that its
// speech runs on into.
pub spec fn obeys_tag(clues: Clues, verdict: Verdict) -> Bool {
  obeys_tag_with(clues, clues.own.later_name, verdict)
}

pub spec fn obeys_tag_with(clues: Clues, later_name: CharacterId?, verdict: Verdict) -> Bool {
  if clues.own.tag is none and verdict is :heard(_, :tag) { return false }
  match ruling_tag(clues) {
    some(:named(speaker)) => verdict == :heard(speaker, reason_for_tag(clues))
    some(:pronoun(fits)) => if later_name is some(named)
        and fits.has(named)
        and not clues.own.addressed.has(named) {
      verdict == :heard(named, :same_paragraph)
    } else if verdict is :heard(speaker, _) {
      fits.has(speaker)
    } else {
      true
    }
    some(:stranger(name)) => verdict == :unclear(:stranger(name))
    some(:several) => verdict == :unclear(:several)
    none => true
  }
}

spec fn ruling_tag(clues: Clues) -> Subject? {
  if clues.own.tag is not none { return clues.own.tag }
  if clues.own.later_tag is none
      and not clues.own.has_unread_tag
      and not clues.own.has_disputed_speaker {
    clues.covering_tag
  } else {
    clues.own.later_tag
  }
}

spec fn reason_for_tag(clues: Clues) -> Reason {
  if clues.own.tag is not none { return :tag }
  if clues.own.later_tag is none { :runs_into_tag } else { :same_paragraph }
}

// "He said" is Tom's if it fits nobody else, apart from those whom the line calls by name. That's
// unless a later tag has a name, or a stranger is talking, is one of two alone or comes just before
// it, since any pronoun may be a stranger's.
spec fn settles_pronoun(scene: [Settled], earlier: [Verdict], verdict: Verdict) -> Bool {
  opaque
  Settled { clues, pair, .. } = scene.get(earlier.size) else return true
  some(:pronoun(fits)) = ruling_tag(clues) else return true
  if is_named_later(clues, fits) { return true }
  if clues.stranger_before is not none { return true }
  [only] = fits.filter(character => not clues.own.addressed.has(character)) else return true
  verdict == :heard(only, :pronoun)
    or any voice: Voice { voice is :stranger(_) and is_talking(scene, earlier, voice) }
    or (is_in_pair(pair, :someone_else) and any voice: Voice { is_talking(scene, earlier, voice) })
}

spec fn is_named_later(clues: Clues, fits: [CharacterId]) -> Bool {
  clues.own.later_name is some(named) and fits.has(named) and not clues.own.addressed.has(named)
}

// With no tag of its own, a line goes on from the one before it in its paragraph, unless a stranger
// or a sentence that puts the speaker in dispute has come between them.
spec fn stays_in_turn(scene: [Settled], earlier: [Verdict], verdict: Verdict) -> Bool {
  opaque
  clues = scene.get(earlier.size)?.clues else return true
  previous = earlier.last() else return true
  clues.own.place != :same_paragraph
    or ruling_tag(clues) is not none
    or clues.stranger_before is not none
    or clues.own.has_disputed_speaker
    or previous.voice() is none
    or verdict.voice() == previous.voice()
}

pub spec fn heeds_unread_tag(clues: Clues, verdict: Verdict) -> Bool {
  if clues.own.has_disputed_speaker and ruling_tag(clues) is none {
    return verdict == :unclear(:unread_tag)
  }

  if not clues.own.has_unread_tag and not clues.own.has_disputed_speaker {
    return verdict != :unclear(:unread_tag)
  }

  if ruling_tag(clues) is none
      and clues.own.action is none
      and clues.own.named_after is none
      and clues.own.place is :new_turn | :runs_on {
    return verdict == :unclear(:unread_tag)
  }

  verdict is :unclear(_) | :heard(_, :tag | :pronoun | :same_paragraph | :action)
}

// A name in a tag is left to `obeys_tag`. One in an action after the line has to suit the line.
spec fn heeds_stranger(clues: Clues, verdict: Verdict) -> Bool {
  if clues.stranger_before is none or clues.own.place == :phrase { return true }
  if ruling_tag(clues) is some(tag) {
    :pronoun(fits) = tag else return true
    if is_named_later(clues, fits) { return true }
    if clues.own.named_after is some(actor) and not fits.has(actor) {
      return verdict is :unclear(_)
    }
  }

  if ruling_tag(clues) is none and clues.own.has_disputed_speaker { return verdict is :unclear(_) }
  match clues.own.named_after {
    some(actor) if not clues.own.addressed.has(actor) => verdict == :heard(actor, :action)
    else => verdict is :unclear(_)
  }
}

spec fn answers_only_if_called(scene: [Settled], earlier: [Verdict], verdict: Verdict) -> Bool {
  opaque
  :heard(speaker, :answer | :handed_over) = verdict else return true
  last = earlier.size - 1
  if earlier.last()?.voice() is none { return true }
  scene.get(last)?.clues is some(clues) and clues.own.addressed.has(speaker)
}

spec fn addresses_itself(clues: Clues, verdict: Verdict) -> Bool {
  verdict is :heard(speaker, reason)
    and reason is not :tag | :same_paragraph | :runs_on | :runs_into_tag
    and clues.own.addressed.has(speaker)
}

// The speaker and their partner are both still talking, and nobody else is. That also goes for a
// line that's given to someone because it names the other. One who goes on after getting no answer
// has to be still talking too.
spec fn takes_turn_only_of_two(scene: [Settled], earlier: [Verdict], verdict: Verdict) -> Bool {
  opaque
  match verdict {
    :heard(speaker, :turn_taking(partner)) =>
      are_only_talkers(scene, earlier, :member(speaker), partner)
    :heard(speaker, :address) => any partner: Voice {
      are_only_talkers(scene, earlier, :member(speaker), partner)
        or are_alone(scene, earlier, partner, :member(speaker))
        or are_alone(scene, earlier, :member(speaker), partner)
    }
    :heard(speaker, :two_alone(partner)) => are_alone(scene, earlier, partner, :member(speaker))
    :heard(speaker, :presses_on) => is_talking(scene, earlier, :member(speaker))
      and not may_be_gone(scene, earlier, :member(speaker))
    else => true
  }
}

spec fn takes_turn_only_if_here(scene: [Settled], earlier: [Verdict], verdict: Verdict) -> Bool {
  :heard(speaker, :turn_taking(partner)) = verdict else return true
  has_spoken_and_stayed(scene, earlier, :member(speaker))
    and has_spoken_and_stayed(scene, earlier, partner)
}

spec fn heeds_third_pronoun(scene: [Settled], earlier: [Verdict], verdict: Verdict) -> Bool {
  opaque
  :heard(speaker, :turn_taking(partner) | :two_alone(partner)) = verdict else return true
  not has_third_pronoun(scene, earlier, :member(speaker), partner)
}

// A turn is due when one of the two has just spoken and named nobody, and this line has no clue.
// A mention isn't one, since even the "said Tom" of the line before mentions Tom.
spec fn takes_turn_if_due(scene: [Settled], earlier: [Verdict], verdict: Verdict) -> Bool {
  opaque
  at = earlier.size
  if not (0 < at < scene.size) { return true }
  last = earlier[at - 1].voice() else return true
  every next: CharacterId {
    if is_bare(scene[at].clues)
        and scene[at - 1].clues.own.addressed.is_empty()
        and are_only_talkers(scene, earlier, :member(next), last)
        and not has_third_pronoun(scene, earlier, :member(next), last) {
      verdict == :heard(next, :turn_taking(last))
    }
  }
}

spec fn replies_if_alone(scene: [Settled], earlier: [Verdict], verdict: Verdict) -> Bool {
  opaque
  at = earlier.size
  if not (0 < at < scene.size) { return true }
  last = earlier[at - 1].voice() else return true
  every next: CharacterId {
    if is_bare(scene[at].clues)
        and scene[at - 1].clues.own.addressed.is_empty()
        and are_alone(scene, earlier, last, :member(next))
        and not has_third_pronoun(scene, earlier, :member(next), last) {
      verdict == :heard(next, :two_alone(last))
    }
  }
}

pub spec fn is_bare(clues: Clues) -> Bool {
  clues == Clues { own: OwnClues { mentioned: clues.own.mentioned, events: clues.own.events } }
}

spec fn takes_first_turn_only_of_pair(
  earlier: [Verdict],
  verdict: Verdict,
  shown: [Attendee],
) -> Bool {
  :heard(speaker, :turn_taking(_) | :two_alone(_) | :address) = verdict else return true
  (any line in earlier { line.voice() == :member(speaker) })
    or any partner: Voice { shows_just(shown, :member(speaker), partner) }
}

spec fn takes_first_turn_only_by_pair(pair: Pair?, earlier: [Verdict], verdict: Verdict) -> Bool {
  if verdict is :heard(speaker, :two_alone(partner)) {
    return is_pair(pair, :member(speaker), partner)
  }

  :heard(speaker, :turn_taking(_) | :address) = verdict else return true
  (any line in earlier { line.voice() == :member(speaker) })
    or any partner: Voice { is_pair(pair, :member(speaker), partner) }
}

pub spec fn is_shown_if_alone(verdict: Verdict, shown: [Attendee]) -> Bool {
  :heard(speaker, :two_alone(partner)) = verdict else return true
  shows_just(shown, :member(speaker), partner)
}

spec fn is_led_to(scene: [Clues], end: Int, person: Person) -> Bool {
  any at in 0..min(end, scene.size) { leads_to(scene[at], person) }
}
