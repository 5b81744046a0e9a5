// The cast, with how much each of them says.
import avatar { Avatar }
import icons { Icon }
import unicode
import widgets/menus
import widgets/toasts
import ../desk
import ../focus
import ../notes/strangers
import ../notes/voice
import ../story/cast { Character, Objection, Pronoun }
import ./character_dialog { CharacterDialog, PronounSelect }

const most_strangers = 6

pub view CastList() {
  <section class="panel" aria-label="Cast">
    <header><h2>"Cast"</h2></header>
    <ul class="cast">
      for character in desk.cast { <Member character={character}/> }
    </ul>
    if desk.cast.is_empty() {
      <p class="hint">"List the people who speak, and their lines will take on a tint."</p>
    }
    <AddForm/>
    <Strangers/>
  </section>
}

view Member(character: Character) {
  var is_editing = false

  live line_count = voice.lines_of(character.id, desk.notes).size
  live is_shown = focus.character?.id == character.id

  <li class="tint-{character.tint.name}">
    <button
      class="plain member"
      aria-pressed={@is_shown}
      on.click={focus.show_character(if @is_shown { none } else { character.id })}
    >
      <Avatar class="initials" name={character.name} aria-hidden="true"/>
      <span class="name">{character.name}</span>
      <small>{@line_count.with_noun("line", "lines")}</small>
    </button>
    <button
      class="ghost icon small"
      aria-label="Edit {character.name}"
      on.click={@is_editing = true}
    >
      <Icon name={icons.pencil}/>
    </button>
    if @is_editing {
      <CharacterDialog key={character.id} character={character} on.close={@is_editing = false}/>
    }
  </li>
}

view AddForm() {
  var name = ""
  var pronoun = Pronoun.she
  var objection: Objection? = none

  fn add() {
    @objection = desk.put_character(desk.manuscript.newcomer(unicode.trim(@name), @pronoun))
    if @objection is none { @name = "" }
  }

  <form class="add" on.submit={add()}>
    <input
      aria-label="New character"
      placeholder="Add a name"
      autocomplete="off"
      value={edit @name}
      on.input={@objection = none}
    />
    <PronounSelect aria-label="New character’s pronoun" pronoun={edit @pronoun}/>
    <button class="icon" aria-label="Add to the cast" disabled={@name.is_blank()}>
      <Icon name={icons.plus}/>
    </button>
  </form>
  if @objection is some(found) { <p class="danger" role="alert">{found.message()}</p> }
}

view Strangers() {
  live names = strangers.strangers_in(desk.reading.lines)

  if not @names.is_empty() {
    <p class="hint">"Speaking, but not in the cast:"</p>
    <div class="chips strangers">
      for name in @names[..min(@names.size, most_strangers)] { <Stranger name={name}/> }
    </div>
  }
}

pub view Stranger(name: Text) {
  fn put(character: Character) {
    if desk.put_character(character) is some(objection) {
      toasts.show(objection.message(), kind: :error)
    }
  }

  <menus.Menu class="small">
    view label() { <Icon name={icons.user_plus}/>{name} }
    if strangers.is_narrator(name) {
      <menus.MenuItem on.click={put(desk.manuscript.newcomer("Narrator", :narrator))}>
        "Add a narrator"
      </menus.MenuItem>
    } else {
      for pronoun in [Pronoun.she, Pronoun.he, Pronoun.they] {
        <menus.MenuItem on.click={put(desk.manuscript.newcomer(name, pronoun))}>
          "Add as “{pronoun.label}”"
        </menus.MenuItem>
      }
    }
    for character in desk.cast {
      <menus.MenuItem on.click={put(strangers.identified_with(character, name))}>
        "This is {character.name}"
      </menus.MenuItem>
    }
  </menus.Menu>
}
