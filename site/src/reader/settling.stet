// Adds to a line's clues what depends on the lines before it, and on who's there.
import ../story/cast { CharacterId }
import ../story/scene_marks { Person }
import ./clues { Clues, OwnClues, Settled }
import ./company { Company, heeds_exit, shows_just }
import ./handovers { listener_of, may_hand_over_to }
import ./leads { is_in_pair, leads_to, points_at }
import ./memory { Memory }
import ./verdict { Verdict }

pub fn settle(found: Clues, earlier: [Verdict], memory: Memory, edit company: Company) -> Settled {
  claim is_settled(found, earlier, result)
  claim if result.pair is some((one, other)) { shows_just(company.people.value, one, other) }
  claim every person: Person {
    if company.has(person) or points_at(result.clues, person) or is_in_pair(result.pair, person) {
      (old company).has(person) or leads_to(found, person)
    }
  }

  var clues = copy found
  drop_answer(edit clues, earlier)
  changes = company.notice(clues, earlier.size)
  var line = Settled { clues, changes, pair: company.pair() }
  if listener_of(line, memory, company.people.value) is some(listener) {
    line.clues.own.addressed.push(listener)
    line.is_handed_over = true
  }

  line
}

// A name that answers a question calls nobody, unless it's the asker's. `earlier` has the verdicts
// on the scene's lines before this one.
fn drop_answer(edit clues: Clues, earlier: [Verdict]) {
  claim clues.own.addressed == called_by(old clues, earlier)
  claim identical(clues, Clues { ..old clues, own: clues.own })
  claim identical(clues.own, OwnClues { ..old clues.own, addressed: clues.own.addressed })

  back = clues.lines_since_question else return
  name = clues.own.addressed.first() else return
  if earlier.get(earlier.size - back)?.speaker() != name { _ = clues.own.addressed.remove(0) }
}

// No exit is lost, and the line calls nobody new but the one whom it hands over to.
pub spec fn is_settled(found: Clues, earlier: [Verdict], line: Settled) -> Bool {
  (called, addressed) = (called_by(found, earlier), line.clues.own.addressed)
  line.clues == Clues { ..found, own: OwnClues { ..found.own, addressed } }
    and (addressed == called
      or (addressed.last() is some(listener)
        and addressed == called + [listener]
        and may_hand_over_to(found, listener)))
    and every event in found.own.events { heeds_exit(event, line.changes) }
}

// Whom a line calls. A name that's a whole line just after a question counts only if it's the
// asker's.
spec fn called_by(clues: Clues, earlier: [Verdict]) -> [CharacterId] {
  back = clues.lines_since_question else return clues.own.addressed
  name = clues.own.addressed.first() else return clues.own.addressed
  is_askers = earlier.get(earlier.size - back) is some(:heard(asker, _)) and asker == name
  if is_askers { clues.own.addressed } else { clues.own.addressed[1..] }
}
