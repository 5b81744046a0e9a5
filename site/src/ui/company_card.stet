// Who's there at the line that has the caret, and the novelist's corrections to its scene.
import icons { Icon }
import ../desk
import ../focus
import ../notes/attendance { Entry, attendance_at }
import ../notes/review { Note }
import ../story/scene_marks { Person, Presence, corrections_in }
import ./signs { tint_of }

pub view CompanyCard() {
  scene = desk.reading.scene_around(focus.place, desk.text) else return
  corrections = corrections_in(desk.marks, scene)

  <section class="panel" aria-label="Who’s there">
    <header><h2>"Who’s there"</h2></header>
    if focus.note is some(note) { <Attendance note={note}/> }
    <div class="corrections" role="group" aria-labelledby="corrections">
      <h3 id="corrections">"Correct this scene"</h3>
      for character in desk.cast {
        person = Person.character(character.id)
        <Correction person={person} name={character.name} presence={corrections.get(person)}/>
      }
      <Correction
        person={:someone_else}
        name="Someone else"
        presence={corrections.get(:someone_else)}
      />
    </div>
  </section>
}

view Correction(person: Person, name: Text, presence: Presence?) {
  fn choose(choice: Str) {
    // The first trouble spot may be standing in for the caret, and the mark may mend it.
    at = focus.place
    focus.move_caret(at)
    desk.mark(at, person, Presence.from_name(choice))
  }

  <div class="correction" class.marked={presence is not none}>
    <span>
      if presence is not none { <Icon name={icons.pencil}/> }
      {name}
    </span>
    <select
      aria-label="{name} in this scene"
      value={presence?.name else "unmarked"}
      on.change={choose(value)}
    >
      <option value="unmarked">"No mark"</option>
      for choice in Presence.all { <option value={choice.name}>{choice.label}</option> }
    </select>
  </div>
}

view Attendance(note: Note) {
  live entries = attendance_at(note.line, desk.reading.lines, desk.cast)

  if @entries.is_empty() {
    <p class="hint">"Nobody has been named in this scene yet."</p>
  } else {
    <ul class="company">
      for index, entry in @entries key index { <Attendee entry={entry}/> }
    </ul>
  }
}

view Attendee(entry: Entry) {
  <li class="tint-{tint_of(entry.character)}" class.away={entry.whereabouts != :there}>
    <p class="who">
      <span class="dot"></span>
      <b>"{entry.name} "</b>
      <span class="whereabouts">
        match entry.whereabouts {
          :there => "is there"
          :may_have_left(_) => "may have left"
          :left(_) => "has left"
        }
      </span>
    </p>
    if entry.words is some(words) {
      <p class="cause">"{entry.cause} "<i>{words}</i></p>
    } else {
      <p class="cause"><span class="own-mark"><Icon name={icons.pencil}/>{entry.cause}</span></p>
    }
    if entry.whereabouts is :may_have_left(exit) | :left(exit) {
      <p class="cause">"Exit: "<i>{exit}</i></p>
    }
  </li>
}
