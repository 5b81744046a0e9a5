// Who is in a scene, as a reader would have it at one of its lines.
import ./clues { Clues }
import ./verdict { Verdict, Voice }

// What put someone there. A line is counted from its scene's first.
pub type Cause = narration(Text) | call(line: Int) | speech(line: Int)

pub data Attendee { voice: Voice, cause: Cause }

// Most lines change nothing, and so share the list of the line before.
pub type Attendees = Frozen<List<Attendee>>

pub type Company { pub readonly people: Attendees }

pub fn Company.new() -> Company { Company { people: Frozen.of(List<Attendee>()) } }

// Takes in the narration before a line, and whom the line calls.
pub fn Company.notice(edit self, clues: Clues, line: Int) {
  for event in clues.events {
    match event.move {
      :appears(voice) => @meet(voice, :narration(event.words))
    }
  }

  for called in clues.own_calls {
    if clues.addressed.has(called) { @meet(:member(called), :call(line)) }
  }
}

pub fn Company.hear(edit self, verdict: Verdict, line: Int) {
  if verdict.voice() is some(voice) { @meet(voice, :speech(line)) }
}

fn Company.meet(edit self, voice: Voice, cause: Cause) {
  if @find(voice) is none {
    @people.edit_value(people => people.push(Attendee { voice, cause }))
  }
}

fn Company.find(self, voice: Voice) -> Int? {
  if @people.find_where(person => person.voice == voice) is some(index) { return index }
  :stranger(name) = voice else return none
  @people.find_last_where(
    person => person.voice is :stranger(known)
      and (is_short_for(name, known) or is_short_for(known, name))
  )
}

// "The man" may stand for "a man", "the tall man" or "the man in the hat".
fn is_short_for(short: Str, long: Str) -> Bool {
  noun = short.strip_prefix("the ") else return long.starts_with("{short} ")
  long.ends_with(" {noun}") or long.starts_with("{short} ")
}
