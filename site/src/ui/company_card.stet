// Who's there at the line that has the caret, and the words that put them there.
import ../desk
import ../focus
import ../notes/attendance { Entry, attendance_at }
import ../notes/review { Note }
import ./marks { tint_of }

pub view CompanyCard() {
  note = focus.note else return

  <section class="panel" aria-label="Who’s there">
    <header><h2>"Who’s there"</h2></header>
    <Attendance note={note}/>
  </section>
}

view Attendance(note: Note) {
  live entries = attendance_at(note.line, desk.reading.lines, desk.cast)

  if @entries.is_empty() {
    <p class="hint">"Nobody has been named in this scene yet."</p>
  } else {
    <ul class="company">
      for index, entry in @entries key index { <Attendee entry={entry}/> }
    </ul>
  }
}

view Attendee(entry: Entry) {
  <li class="tint-{tint_of(entry.character)}" class.away={entry.whereabouts != :there}>
    <p class="who">
      <span class="dot"></span>
      <b>"{entry.name} "</b>
      <span class="whereabouts">
        match entry.whereabouts {
          :there => "is there"
          :may_have_left(_) => "may have left"
          :left(_) => "has left"
        }
      </span>
    </p>
    if entry.words is some(words) {
      <p class="cause">"{entry.cause} "<i>{words}</i></p>
    }
    if entry.whereabouts is :may_have_left(exit) | :left(exit) {
      <p class="cause">"Then "<i>{exit}</i></p>
    }
  </li>
}
