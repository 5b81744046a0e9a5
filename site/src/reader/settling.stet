// Fills in those of a line's clues that depend on the lines before it, and on who's there.
import ../story/cast { CharacterId }
import ../story/scene_marks { Person }
import ./clues { Clues }
import ./company { Company, heeds_exit, shows_just }
import ./handovers { listener_of, may_hand_over_to }
import ./leads { is_in_pair, leads_to, points_at }
import ./memory { Memory }
import ./verdict { Verdict }

pub fn settle(found: Clues, earlier: [Verdict], memory: Memory, edit company: Company) -> Clues {
  claim is_settled(found, earlier, result)
  claim if result.pair is some((one, other)) { shows_just(company.people.value, one, other) }
  claim every person: Person {
    if company.has(person) or points_at(result, person) or is_in_pair(result, person) {
      (old company).has(person) or leads_to(found, person)
    }
  }

  var clues = copy found
  clues.drop_answer(earlier)
  company.notice(edit clues, earlier.size)
  if listener_of(clues, memory, company.people.value) is some(listener) {
    clues.addressed.push(listener)
    clues.is_handed_over = true
  }

  clues
}

// No exit is lost, and the line calls nobody new but the one whom it hands over to.
pub spec fn is_settled(found: Clues, earlier: [Verdict], settled: Clues) -> Bool {
  called = called_by(found, earlier)
  settled == Clues {
    ..found,
    addressed: settled.addressed,
    is_handed_over: settled.is_handed_over,
    departed: settled.departed,
    may_have_left: settled.may_have_left,
    entered: settled.entered,
    pair: settled.pair,
  }
    and (settled.addressed == called
      or (settled.addressed.last() is some(listener)
        and settled.addressed == called + [listener]
        and may_hand_over_to(found, listener)))
    and every event in found.events {
      heeds_exit(event, settled.departed, settled.may_have_left, settled.entered)
    }
}

// Whom a line calls. A name that's a whole line just after a question counts only if it's the
// asker's.
pub spec fn called_by(clues: Clues, earlier: [Verdict]) -> [CharacterId] {
  back = clues.lines_since_question else return clues.addressed
  name = clues.addressed.first() else return clues.addressed
  is_askers = earlier.get(earlier.size - back) is some(:heard(asker, _)) and asker == name
  if is_askers { clues.addressed } else { clues.addressed[1..] }
}
