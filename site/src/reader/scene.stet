// The rules of the brief, as claims about a whole scene.
import ./clues { Clues }
import ./memory { Memory }
import ./verdict { Verdict, Voice }

// Each scene is read by a call of its own, with an empty memory, so nothing crosses a break.
pub fn read(scene: [Clues]) -> List<Verdict> {
  // Every quotation gets a verdict.
  claim result.size == scene.size

  // A speech tag outranks every guess.
  claim every at in 0..scene.size { obeys_tag(scene[at], result[at]) }

  // Where a tag couldn't be read, only the line's own paragraph can give it a speaker.
  claim every at in 0..scene.size { heeds_unread_tag(scene[at], result[at]) }

  // Turn-taking is assumed only while exactly two people are talking.
  claim every at in 0..scene.size {
    if result[at] is :heard(speaker, :turn_taking(partner)) {
      are_alone_together(scene, result, at, :member(speaker), partner)
    }
  }

  // When just two people have talked, and have just traded lines, a bare line does take its turn.
  claim every at in 0..scene.size { takes_turn_if_due(scene, result, at) }

  // No guess at a new turn has the speaker calling themselves by name.
  claim every at in 0..scene.size { not addresses_itself(scene[at], result[at]) }

  var memory = Memory {}, verdicts = List<Verdict>()
  for at, clues in scene {
    invariant verdicts.size == at
    invariant every done in 0..at { obeys_tag(scene[done], verdicts[done]) }
    invariant every done in 0..at { heeds_unread_tag(scene[done], verdicts[done]) }
    invariant every done in 0..at { not addresses_itself(scene[done], verdicts[done]) }
    invariant every done in 0..at {
      if verdicts[done] is :heard(speaker, :turn_taking(partner)) {
        are_alone_together(scene, verdicts, done, :member(speaker), partner)
      }
    }

    invariant every done in 0..at { takes_turn_if_due(scene, verdicts, done) }

    // The memory holds only voices that were heard, and loses none that hasn't left.
    invariant every voice, _ in memory.heard_at {
      any done in 0..at { verdicts[done].voice() == voice }
    }

    invariant every done in 0..at {
      if verdicts[done].voice() is some(voice) and not has_left(scene, voice, done, at - 1) {
        memory.heard_at.get(voice) is some(turn) and memory.turns - turn < at - done
      }
    }

    invariant if at > 0 and verdicts[at - 1].voice() is some(voice) {
      memory.last == voice and memory.asked == scene[at - 1].addressed.last()
    }

    memory.notice(clues)
    prove if is_turn_due(scene, verdicts, at)
        and verdicts[at - 2].voice() is some(next)
        and verdicts[at - 1].voice() is some(last) {
      memory.are_only_talkers(next, last)
    }

    verdict = memory.judge(clues)
    memory.remember(clues, verdict)
    verdicts.push(verdict)
    prove takes_turn_if_due(scene, verdicts, at)
  }

  verdicts
}

spec fn obeys_tag(clues: Clues, verdict: Verdict) -> Bool {
  match clues.tag {
    some(:named(speaker)) => verdict == :heard(speaker, :tag)
    some(:pronoun(fits)) => if verdict is :heard(speaker, _) { fits.has(speaker) } else { true }
    some(:stranger(_)) | some(:several) => verdict is :unclear(_)
    none => verdict is not :heard(_, :tag)
  }
}

spec fn heeds_unread_tag(clues: Clues, verdict: Verdict) -> Bool {
  if not clues.has_unread_tag { return verdict != :unclear(:unread_tag) }
  if clues.tag is none
      and clues.later_tag is none
      and clues.action is none
      and clues.place is :new_turn | :runs_on {
    return verdict == :unclear(:unread_tag)
  }

  verdict is :unclear(_) | :heard(_, :tag | :pronoun | :same_paragraph | :action)
}

spec fn addresses_itself(clues: Clues, verdict: Verdict) -> Bool {
  verdict is :heard(speaker, reason)
    and reason is not :tag | :same_paragraph | :runs_on
    and clues.addressed.has(speaker)
}

// Both have spoken in this scene, and anyone else who has is gone or has been quiet for four lines.
spec fn are_alone_together(
  scene: [Clues],
  verdicts: [Verdict],
  at: Int,
  one: Voice,
  other: Voice,
) -> Bool {
  one != other
    and (any earlier in 0..at { verdicts[earlier].voice() == one })
    and (any earlier in 0..at { verdicts[earlier].voice() == other })
    and every earlier in 0..at {
      if verdicts[earlier].voice() is some(voice) and voice != one and voice != other {
        at - earlier > 4 or has_left(scene, voice, earlier, at)
      }
    }
}

// Two people have just traded lines, nobody else has spoken, and this line has no clue at all.
spec fn is_turn_due(scene: [Clues], verdicts: [Verdict], at: Int) -> Bool {
  if at < 2 { return false }
  next = verdicts[at - 2].speaker() else return false
  last = verdicts[at - 1].voice() else return false
  last != :member(next)
    and scene[at] == Clues {}
    and scene[at - 1].addressed.is_empty()
    and scene[at - 1].departed.is_empty()
    and every earlier in 0..at {
      if verdicts[earlier].voice() is some(voice) { voice == :member(next) or voice == last }
    }
}

spec fn takes_turn_if_due(scene: [Clues], verdicts: [Verdict], at: Int) -> Bool {
  not is_turn_due(scene, verdicts, at) or verdicts[at].speaker() == verdicts[at - 2].speaker()
}

spec fn has_left(scene: [Clues], voice: Voice, spoke_at: Int, now: Int) -> Bool {
  voice is :member(character) and any at in spoke_at + 1..=now { scene[at].departed.has(character) }
}
