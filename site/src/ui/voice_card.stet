// One character's lines, and the words that they favor.
import icons { Icon }
import ../desk
import ../focus
import ../notes/explanations { summarize }
import ../notes/review { Note }
import ../notes/voice { Portrait }
import ../story/cast { Character }
import ./signs { Flag }

pub view VoiceCard(character: Character) {
  var picked: Text? = none

  live lines = voice.lines_of(character.id, desk.notes)
  live portrait = voice.portrait_of(character.id, desk.notes, desk.names)

  // A word that she has edited out of the favorites no longer narrows the list.
  live word: Text? = @portrait.favorites.first_where(favorite => favorite.word == @picked)?.word
  live shown = match @word {
    some(wanted) => @lines.filter(note => voice.says(note, wanted, desk.names))
    none => @lines
  }

  <section class="panel tint-{character.tint.name}" aria-label="{character.name}’s voice">
    <header>
      <h2 class="name">{character.name}</h2>
      <button class="ghost icon small" aria-label="Close" on.click={focus.show_character(none)}>
        <Icon name={icons.x}/>
      </button>
    </header>
    if @lines.is_empty() {
      <p class="hint">"{character.name} has no lines yet."</p>
    } else {
      <Figures line_count={@lines.size} portrait={@portrait}/>
      <h3>"Favored words"</h3>
      if @portrait.favorites.is_empty() { <p class="hint">"No word stands out yet."</p> }
      <div class="chips favorites">
        for favorite in @portrait.favorites {
          <button
            class="plain pill"
            aria-pressed={@word == favorite.word}
            data-tip="Everyone else says it {favorite.elsewhere.with_noun("time", "times")}"
            on.click={@picked = if @word == favorite.word { none } else { favorite.word }}
          >
            "{favorite.word} " <small>"×{favorite.uses}"</small>
          </button>
        }
      </div>
      <h3>
        if @word is some(wanted) { "Lines with “{wanted}”" } else { "Every line" }
      </h3>
      <ul class="lines">
        for note in @shown row_height 40 { <Entry note={note}/> }
      </ul>
    }
  </section>
}

view Figures(line_count: Int, portrait: Portrait) {
  <dl class="figures">
    <div><dt>"Lines"</dt><dd>{line_count.with_commas()}</dd></div>
    <div><dt>"Words"</dt><dd>{portrait.word_count.with_commas()}</dd></div>
    <div><dt>"Lines that ask"</dt><dd>{portrait.questions.with_commas()}</dd></div>
  </dl>
}

view Entry(note: Note) {
  <li>
    <button
      class="plain entry"
      aria-current={focus.number == note.number}
      on.click={focus.scroll_to_line(note.number)}
    >
      <span class="excerpt">"“{note.line.words}”"</span>
      if note.standing.is_trouble {
        <small><Flag standing={note.standing}/>{summarize(note, desk.cast)}</small>
      }
    </button>
  </li>
}
