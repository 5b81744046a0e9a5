// The places where a reader loses track.
import ../desk
import ../focus
import ../notes/explanations { summarize }
import ../notes/review { Attention, Note }
import ./signs { Flag }

pub view SpotList() {
  <section class="panel" aria-label="Where a reader loses track">
    <header><h2>"Where a reader loses track"</h2></header>
    <div class="segmented" role="group" aria-label="How alert the reader is">
      for attention in Attention.all {
        <button
          class="small"
          aria-pressed={attention == desk.attention}
          data-tip="Keeps count for {attention.turns} untagged turns"
          on.click={desk.set_attention(attention)}
        >
          {attention.label}
        </button>
      }
    </div>
    if desk.is_quiet {
      <p class="hint">"Flags are hidden until you switch off Quiet, at the top of the page."</p>
    } else {
      <Spots/>
    }
  </section>
}

view Spots() {
  live troubled = desk.notes.count(note => note.standing.is_trouble)

  <p class="hint tally">
    if desk.notes.is_empty() {
      "There’s no dialogue yet."
    } else if desk.spots.is_empty() {
      "Nowhere. A reader can follow all of it."
    } else {
      "{desk.spots.size.with_noun("spot", "spots")}, in {@troubled} of {desk.notes.size.with_noun("line", "lines")}"
    }
  </p>
  <ul class="spots">
    for spot in desk.spots row_height 56 {
      if desk.notes.get(spot.number) is some(note) {
        <Entry note={note} knock_on={spot.knock_on}/>
      }
    }
  </ul>
}

view Entry(note: Note, knock_on: Int) {
  <li>
    <button
      class="plain entry"
      aria-current={focus.number == note.number}
      on.click={focus.show_line(note.number)}
    >
      <span class="excerpt">"“{note.line.words}”"</span>
      <small>
        <Flag standing={note.standing}/>
        {summarize(note, desk.cast)}
        if knock_on > 0 { ", with {knock_on.with_noun("line", "lines")} after it" }
      </small>
    </button>
  </li>
}
