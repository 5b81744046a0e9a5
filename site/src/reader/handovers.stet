// Works out whom a line's speaker hands over to, as in: Ruth turned to Tom. “Your turn.”
import ../story/cast { CharacterId }
import ./clues { Clues, Handover, Settled }
import ./company { Attendee }
import ./memory { Memory }
import ./verdict { Verdict, Voice }

// A handover works like a call, and so may itself show who "she" is. So each is tried as one, and
// counts if the line then goes to whoever made it.
pub fn listener_of(line: Settled, before: Memory, people: [Attendee]) -> CharacterId? {
  claim if result is some(listener) {
    any handover in line.clues.own.handovers {
      handover.to == :named(listener)
        or (handover.to.may_be(:member(listener)) and any person in people {
          person.voice == :member(listener) and person.whereabouts == :there
        })
    }
  }

  clues = line.clues
  if clues.own.handovers.is_empty() { return none }

  var memory = copy before
  memory.notice(line)
  for handover in reverse clues.own.handovers {
    if not clues.own.addressed.is_empty() and not handover.follows_calls { continue }
    speaker: Voice? = if handover.by is :pronoun(_) {
      memory.judge(clues, line.pair).voice()
    } else {
      handover.by.voice()
    }

    listener = one_meant(handover, speaker, people) else continue
    var tried = copy clues
    tried.own.addressed.push(listener)
    verdict = memory.judge(tried, line.pair)
    if verdict.speaker() != listener and is_speakers(handover, clues, verdict) { return listener }
  }

  none
}

pub spec fn may_hand_over_to(clues: Clues, listener: CharacterId) -> Bool {
  any handover in clues.own.handovers { handover.to.may_be(:member(listener)) }
}

// "Him" or "her" has to fit just one other person who's there, and nobody who still may be.
fn one_meant(handover: Handover, speaker: Voice?, people: [Attendee]) -> CharacterId? {
  if handover.to is :named(listener) { return listener }

  [only] = people.filter(
    person => person.whereabouts is not :left(_)
      and person.voice != speaker
      and handover.to.may_be(person.voice)
  ) else return none
  if only.voice is :member(listener) and only.whereabouts == :there { listener } else { none }
}

// In “Go on,” she said to Tom, the line is hers even if a reader can't tell who she is.
fn is_speakers(handover: Handover, clues: Clues, verdict: Verdict) -> Bool {
  if verdict.voice() is some(voice) { return handover.by.may_be(voice) }
  if clues.has_any_tag() { return clues.nearest_tag() == handover.by }
  clues.own.action == handover.by and clues.stranger_before is none
}
