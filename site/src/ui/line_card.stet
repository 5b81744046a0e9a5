// The line at the caret: who a reader hears, who was meant, and how to close the gap.
import icons { Icon }
import ../desk
import ../focus
import ../notes/explanations { explain }
import ../notes/preview { Preview }
import ../notes/review { Note }
import ../notes/suggestions { Suggestion }
import ../story/cast { Character }
import ../story/intents { Meant }
import ./cast_list { Stranger }
import ./signs { Flag, tint_of }

pub view LineCard() {
  <section class="panel" aria-label="This line" tabindex="-1">
    <header>
      <h2>"This line"</h2>
      <button
        class="ghost small"
        disabled={desk.is_quiet or desk.spots.is_empty()}
        on.click={focus.show_next_spot()}
      >
        "Next spot" <Icon name={icons.arrow_down}/>
      </button>
    </header>
    if focus.note is some(note) {
      <Verdict note={note}/>
      if note.line.verdict is :unclear(:stranger(name)) { <div><Stranger name={name}/></div> }
      if not desk.cast.is_empty() { <Intent note={note}/> }
      if desk.character(note.needs_tag_for()) is some(owner) {
        <Suggestions note={note} owner={owner}/>
      }
    } else {
      <p class="hint">"Put the cursor in a quotation to see who a reader hears, and why."</p>
    }
  </section>
}

view Verdict(note: Note) {
  speaker = desk.character(note.line.verdict.speaker())

  <div class="verdict tint-{tint_of(speaker)}">
    <blockquote>"“{note.line.words}”"</blockquote>
    <h3>
      if speaker is some(heard) { "A reader hears {heard.name}" } else { "A reader can’t tell" }
    </h3>
    <p class="reason">{explain(note, desk.cast)}</p>
  </div>
}

view Intent(note: Note) {
  fn toggle(meant: Meant) {
    focus.move_caret(note.line.span.start)
    desk.declare(note.line.span.start, if note.meant == meant { none } else { meant })
  }

  <div role="group" aria-labelledby="meant" class="part">
    <h3 id="meant">"Who did you mean?"</h3>
    <div class="chips">
      for character in desk.cast {
        <button
          class="plain pill tint-{character.tint.name}"
          aria-label="I meant {character.name}"
          aria-pressed={note.meant == :character(character.id)}
          on.click={toggle(:character(character.id))}
        >
          <span class="dot"></span>{character.name}
        </button>
      }
      if note.line.verdict is :unclear(_) or note.meant == :no_one {
        <button
          class="plain pill tint-none"
          aria-pressed={note.meant == :no_one}
          on.click={toggle(:no_one)}
        >
          "No one in particular"
        </button>
      }
    </div>
    if desk.character(note.owner()) is some(owner) and note.meant is not none {
      <p class="outcome" role="status">
        <Flag standing={note.standing}/>
        match note.standing {
          :clear => "That’s who a reader hears."
          :losing_count => "That’s who a reader hears, if they’ve kept count."
          else => "A reader won’t know that it’s {owner.name}."
        }
      </p>
    }
  </div>
}

view Suggestions(note: Note, owner: Character) {
  live offered = desk.suggestions_for(note, owner)

  fn accept(suggestion: Suggestion) {
    number = note.number
    desk.accept(note, suggestion)
    focus.show_line(number)
  }

  <div class="part">
    <h3>"Add a tag"</h3>
    for index, suggestion in @offered key index {
      shown = Preview(suggestion, desk.paragraph_of(note))
      (before, after) = shown.surroundings()
      <button class="plain suggestion tint-{owner.tint.name}" on.click={accept(suggestion)}>
        {before}
        if shown.removes_words() { <del>{shown.removed}</del>" " }
        <ins>{shown.added}</ins>{after}
      </button>
    }
    if @offered.is_empty() {
      <p class="hint">"No tag fits this sentence as it stands. Try rewording it."</p>
    }
  </div>
}
