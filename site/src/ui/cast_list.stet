// The cast, with how much each of them says.
import avatar { Avatar }
import ../desk
import ../focus
import ../notes/voice
import ../story/cast { Character }

pub view CastList() {
  <section class="panel" aria-label="Cast">
    <header><h2>"Cast"</h2></header>
    <ul class="cast">
      for character in desk.cast { <Member character={character}/> }
    </ul>
  </section>
}

view Member(character: Character) {
  live line_count = voice.lines_of(character.id, desk.notes).size
  live is_shown = focus.character?.id == character.id

  <li class="tint-{character.tint.name}">
    <button
      class="plain member"
      aria-pressed={@is_shown}
      on.click={focus.show_character(if @is_shown { none } else { character.id })}
    >
      <Avatar class="initials" name={character.name} aria-hidden="true"/>
      <span class="name">{character.name}</span>
      <small>{@line_count.with_noun("line", "lines")}</small>
    </button>
  </li>
}
