// The lines that have been taken out of the text, and may come back with their intents. So may
// whole scenes, with their marks.
import ./cast { CharacterId }
import ./intents { Cutting }
import ./manuscript { Manuscript }
import ./scene_marks { SceneMark }
import ./splice { Splice }

pub type Gesture = cut | paste | other

// The clipboard outlasts a deletion that's made between a cut and its paste.
pub type Cuttings {
  last_removed: List<Cutting> = [],
  on_clipboard: List<Cutting> = [],
  scenes: CutScenes = CutScenes {},
}

// The marks' positions are counted from the start of the text that was cut.
type CutScenes { text: Text = "", marks: List<SceneMark> = [] }

// `lines` is where the lines were whose intents were dropped.
pub data Losses { lines: List<Int> = [], marks: Int = 0 }

pub fn Cuttings.new() -> Cuttings { Cuttings {} }

// Leaves out whatever is about any other character.
pub fn Cuttings.only_of(self, characters: [CharacterId]) -> Cuttings {
  var kept = copy self
  kept.last_removed.retain(cutting => is_of(cutting, characters))
  kept.on_clipboard.retain(cutting => is_of(cutting, characters))
  kept.scenes.marks.retain(mark => if mark.person is :character(id) {
    characters.has(id)
  } else {
    true
  })

  kept
}

fn is_of(cutting: Cutting, characters: [CharacterId]) -> Bool {
  some(:character(id)) = cutting.meant else return true
  characters.has(id)
}

// If the edit is a paste, returns what it dropped.
pub fn Cuttings.rewrite(
  edit self,
  edit draft: Manuscript,
  text: Str,
  splice: Splice,
  gesture: Gesture,
) -> Losses {
  claim if gesture == :paste {
    intents.accounts_for(
      result.lines,
      old draft.intents,
      draft.intents,
      old draft.text,
      text,
      intents.as_paste(splice, text, old @on_clipboard),
    )
  }

  match gesture {
    :cut => {
      @on_clipboard.clear()
      removed: Text = splice.removed.cut_from(draft.text)
      marks = draft.rewrite(text, splice, edit @on_clipboard)
        .map(mark => SceneMark { ..mark, at: mark.at - splice.removed.start })
      @scenes = if marks.is_empty() { CutScenes {} } else { CutScenes { text: removed, marks } }
      @last_removed = @on_clipboard
    }
    :paste => {
      @last_removed = @on_clipboard + @last_removed.filter(
        removed => not @on_clipboard.any(held => held.words == removed.words)
      )
      (before, pasted) = (copy draft, intents.as_paste(splice, text, @on_clipboard))
      marks = draft.rewrite(text, pasted, edit @last_removed).size
      if text[..splice.inserted.end].strip_suffix(@scenes.text) is some(above) {
        for mark in @scenes.marks {
          draft.add_mark(SceneMark { ..mark, at: above.size + mark.at })
        }
      }

      return Losses {
        lines: intents.dropped(before.intents, draft.intents, before.text, text, pasted),
        marks,
      }
    }
    :other => _ = draft.rewrite(text, splice, edit @last_removed)
  }

  Losses {}
}
