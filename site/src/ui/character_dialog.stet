// Edits a copy of a character, so that a form that's left half filled changes nothing.
import unicode
import widgets/combobox
import widgets/dialog
import ../desk
import ../focus
import ../story/cast { Character, Objection, Pronoun, Tint }

pub view CharacterDialog(character: Character, on.close) {
  var draft = character
  var objection: Objection? = none

  fn save() {
    @objection = desk.put_character(Character { ..@draft, name: unicode.trim(@draft.name) })
    if @objection is none { on.close() }
  }

  fn remove() {
    focus.show_character(none)
    desk.remove_character(character.id)
  }

  <dialog.Dialog aria-label="Edit character" on.close={on.close()}>
    <form on.submit={save()}>
      <h2>"Edit {character.name}"</h2>
      <label>"Name" <input autocomplete="off" value={edit @draft.name}/></label>
      <label>"Pronoun" <PronounSelect pronoun={edit @draft.pronoun}/></label>
      <OtherNames names={edit @draft.other_names}/>
      <Swatches tint={edit @draft.tint}/>
      if @objection is some(found) { <p class="danger" role="alert">{found.message()}</p> }
      <footer>
        <button type="button" class="ghost danger remove" on.click={remove()}>"Remove"</button>
        <button type="button" on.click={on.close()}>"Cancel"</button>
        <button class="primary">"Save"</button>
      </footer>
    </form>
  </dialog.Dialog>
}

pub view PronounSelect(edit pronoun: Pronoun, ...select) {
  <select value={edit @pronoun} ...>
    for choice in Pronoun.all { <option value={choice.name}>{choice.label}</option> }
  </select>
}

view OtherNames(edit names: List<Text>) {
  <div class="field">
    <label for="other-names">"Also called"</label>
    <combobox.MultiSelect
      id="other-names"
      allows_custom={true}
      options={[]}
      chosen={@names.map(name => combobox.Option { value: name, label: name })}
      on.change={@names = value.map(option => option.value)}
    />
    <small class="hint">"Nicknames, titles or descriptions, such as Ruthie or the doctor."</small>
  </div>
}

view Swatches(edit tint: Tint) {
  <div class="chips" role="group" aria-label="Tint">
    for choice in Tint.all {
      <button
        type="button"
        class="plain swatch tint-{choice.name}"
        aria-label={choice.name}
        aria-pressed={choice == @tint}
        on.click={@tint = choice}
      ></button>
    }
  </div>
}
