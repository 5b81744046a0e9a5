// A scene's conversation as a diagram, with a lane for each speaker and a bead for each line.
import ../story/cast { Character, CharacterId }
import ./review { Note, Standing }

// The unclear lines have the last lane, which is none.
pub data Thread { lanes: List<Character?>, beads: List<Bead> }

// `meant_lane` is where the bead should have been, if that's somewhere else.
pub data Bead { key number: Int, words: Text, standing: Standing, lane: Int, meant_lane: Int? }

pub fn thread_of(scene: Int, notes: [Note], cast: [Character]) -> Thread {
  start = notes.partition_point(note => note.line.scene < scene)
  end = notes.partition_point(note => note.line.scene <= scene)
  in_scene = notes[start..end]

  var lanes = List<Character?>()
  for character in cast {
    if in_scene.any(
      note => note.line.verdict.speaker() == character.id or note.owner() == character.id
    ) {
      lanes.push(character)
    }
  }

  if in_scene.any(note => note.line.verdict is :unclear(_)) { lanes.push(none) }
  Thread { beads: in_scene.map(note => bead_of(note, lanes)), lanes }
}

fn bead_of(note: Note, lanes: [Character?]) -> Bead {
  (heard, owner) = (note.line.verdict.speaker(), note.owner())
  Bead {
    number: note.number,
    words: note.line.words,
    standing: note.standing,
    lane: lane_of(heard, lanes),
    meant_lane: if owner is none or owner == heard { none } else { lane_of(owner, lanes) },
  }
}

fn lane_of(speaker: CharacterId?, lanes: [Character?]) -> Int {
  lanes.find_where(lane => lane?.id == speaker) else panic("everyone in the scene has a lane")
}
