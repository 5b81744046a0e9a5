// Lets a tag with a name say who an earlier "she" is, as in: “C,” she said. “D,” Ida added.
import ../reader/clues { Subject }
import ../story/cast { CharacterId }
import ./paragraph { Quote }

// For each of a paragraph's quotations, whom a later tag shows its pronoun to be.
pub fn later_names(quotes: [Quote]) -> List<CharacterId?> {
  var found: List<CharacterId?> = List.filled(quotes.size, none)
  var shown = Set<Subject>()
  for at, naming in namings_in(quotes) {
    // A stranger just before a line only casts a doubt, which a name settles.
    follows_stranger = quotes[at].topic?.stranger is not none
    for actor in quotes[at].actors {
      if not (follows_stranger and actor is :stranger(_)) { shown.add(actor) }
    }

    if naming is some(it) and not shown.any(subject => it.has_rival_in(subject)) {
      found[at] = it.speaker
    }

    if quotes[at].clues.tag is some(tag) { shown.add(tag) }
  }

  found
}

// `fits` is everyone whom the pronoun could have been.
type Naming { speaker: CharacterId, fits: List<CharacterId> }

fn Naming.has_rival_in(self, subject: Subject) -> Bool {
  match subject {
    :named(other) => other != @speaker and @fits.has(other)
    :stranger(_) => true
    :pronoun(_) | :several => false
  }
}

// A name reaches back as far as the last tag that isn't a pronoun for that person.
fn namings_in(quotes: [Quote]) -> List<Naming?> {
  var namings: List<Naming?> = List.filled(quotes.size, none)
  for end, named in quotes {
    some(:named(speaker)) = named.clues.tag else continue

    var start = end, naming: Naming? = none
    for at in reverse 0..end {
      match quotes[at].clues.tag {
        some(:pronoun(fits)) if fits.has(speaker) => {
          start = at
          naming = Naming { speaker, fits }
        }
        some(_) => break
        none => if at == 0 { start = 0 }
      }
    }

    // Nobody calls themselves by name. A lone name may be an answer, which only the reader can
    // tell.
    if quotes[start..end].any(
      quote => not quote.is_lone_call and quote.clues.addressed.has(speaker)
    ) {
      continue
    }

    for at in start..end { namings[at] = naming }
  }

  namings
}
