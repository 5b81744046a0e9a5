// A key to the page's tints and flags, and an account of how it reads.
import widgets/dialog
import widgets/shortcuts
import ../commands
import ../notes/review { Standing }
import ./signs { Flag }

pub view Legend() {
  var is_open = false

  <section class="panel legend" aria-label="Key">
    <p>
      "Each line has the tint of the speaker that a reader would assume. It "
      <span class="sample tint-sky fade-0">"fades"</span>" "
      <span class="sample tint-sky fade-2">"with each"</span>" "
      <span class="sample tint-sky fade-5">"turn"</span>
      " that they have to count, unless Quiet is on."
    </p>
    <ul>
      <Meaning standing={:unclear}>"they can’t tell who it is"</Meaning>
      <Meaning standing={:misread}>"it isn’t who you meant"</Meaning>
      <Meaning standing={:losing_count}>"too long since a clue"</Meaning>
    </ul>
    <p><button class="link" on.click={@is_open = true}>"How the page reads"</button></p>
  </section>
  if @is_open { <Guide on.close={@is_open = false}/> }
}

view Meaning(standing: Standing, children: view()) {
  <li><Flag standing={standing}/><span><b>"{standing.label}: "</b>children()</span></li>
}

view Guide(on.close) {
  <dialog.Dialog class="guide" aria-label="How the page reads" on.close={on.close()}>
    <div class="stack">
      <h2 tabindex="-1" autofocus>"How the page reads"</h2>
      <p>"It goes by the first of these that a quotation has."</p>
      <ol>
        <li><b>"A speech tag. "</b><i>"“No,” said Ruth."</i>" No guess ever outranks one."</li>
        <li><b>"A nearby action. "</b><i>"Ruth sat down. “No.”"</i></li>
        <li>
          <b>"A name in address. "</b>
          "After "
          <i>"“Well, Ruth?”"</i>
          " it’s Ruth who answers, and so it is after "
          <i>"said Tom to Ruth."</i>
        </li>
        <li>
          <b>"Turn-taking, "</b>
          "only while exactly two people are talking. If just two are there, that’s as soon as "
          "one has spoken. Someone stops talking when they leave, or "
          "when four turns pass without them. It’s never used for a line with a tag that "
          "the page can’t read."
        </li>
      </ol>
      <p>
        "With none of those, the line is unclear. Just after a sentence about someone outside "
        "your cast, only a name settles it. It all starts over at a scene break, which is a "
        "line such as "<code>"* * *"</code>", "<code>"#"</code>", "<code>"12"</code>" or "
        <code>"Chapter 2"</code>"."
      </p>
      <p>
        "Someone is there once the narration names them, they’re called or they speak, and the "
        "strip shades their lane for as long as they stay. If the page has it wrong, correct the "
        "scene under "<b>"Who’s there"</b>"."
      </p>
      <p>
        "For a first draft, switch on "<b>"Quiet"</b>", at the top of the page. You keep the "
        "tints and the names, and the flags and the list of spots wait until you switch it off."
      </p>
      <shortcuts.Sheet commands={commands.all}/>
      <p class="hint">
        "Your writing is kept only in this browser, so download a backup now and then."
      </p>
      <footer><button class="primary" on.click={on.close()}>"Done"</button></footer>
    </div>
  </dialog.Dialog>
}
