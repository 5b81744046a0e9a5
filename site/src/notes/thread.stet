// A scene's conversation as a diagram, with a lane for each person and a bead for each line.
import ../story/cast { Character, CharacterId }
import ../story/scene_marks { Person }
import ./review { Note, Standing }

pub data Thread { lanes: List<Lane>, beads: List<Bead> }

// The unclear lines have the last lane, which is nobody's.
pub data Lane { person: Person?, name: Text, character: Character? = none, stays: List<Stay> = [] }

// The beads `start..end`, at which a lane's person is there.
pub data Stay { start: Int, end: Int, footing: Footing }
pub type Footing = marked | read | in_doubt

// `meant_lane` is where the bead should have been, if that's somewhere else.
pub data Bead { key number: Int, words: Text, standing: Standing, lane: Int, meant_lane: Int? }

pub fn thread_of(scene: Int, notes: [Note], cast: [Character]) -> Thread {
  start = notes.partition_point(note => note.line.scene < scene)
  end = notes.partition_point(note => note.line.scene <= scene)
  in_scene = notes[start..end]

  var lanes = List<Lane>()
  for character in cast {
    person = Person.character(character.id)
    stays = stays_of(person, in_scene)
    has_lines = in_scene.any(
      note => note.line.verdict.speaker() == character.id or note.owner() == character.id
    )
    if has_lines or not stays.is_empty() {
      lanes.push(Lane { person, name: character.name, character, stays })
    }
  }

  visits = stays_of(:someone_else, in_scene)
  if not visits.is_empty() {
    lanes.push(Lane { person: :someone_else, name: "Someone else", stays: visits })
  }

  if in_scene.any(note => note.line.verdict is :unclear(_)) {
    lanes.push(Lane { person: none, name: "Unclear" })
  }

  Thread { beads: in_scene.map(note => bead_of(note, lanes)), lanes }
}

fn stays_of(person: Person, notes: [Note]) -> List<Stay> {
  var stays = List<Stay>()
  for at, note in notes {
    footing = footing_at(note, person) else continue
    if edit stays.last() is some(last) and last.end == at and last.footing == footing {
      last.end += 1
    } else {
      stays.push(Stay { start: at, end: at + 1, footing })
    }
  }

  stays
}

// All strangers share a lane, so it's enough that one of them is there.
fn footing_at(note: Note, person: Person) -> Footing? {
  var found: Footing? = none
  for attendee in note.line.company.value {
    if attendee.voice.person() != person { continue }
    match attendee.whereabouts {
      :there => return if attendee.cause == :mark { :marked } else { :read }
      :may_have_left(_) => found = :in_doubt
      :left(_) => {}
    }
  }

  found
}

fn bead_of(note: Note, lanes: [Lane]) -> Bead {
  (heard, owner) = (note.line.verdict.speaker(), note.owner())
  Bead {
    number: note.number,
    words: note.line.words,
    standing: note.standing,
    lane: lane_of(heard, lanes),
    meant_lane: if owner is none or owner == heard { none } else { lane_of(owner, lanes) },
  }
}

fn lane_of(speaker: CharacterId?, lanes: [Lane]) -> Int {
  person = speaker.map(id => Person.character(id))
  lanes.find_where(lane => lane.person == person) else panic("everyone in the scene has a lane")
}
