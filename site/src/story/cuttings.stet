// The lines that have been taken out of the text, and may come back with their intents.
import ./intents { Cutting }
import ./manuscript { Manuscript }
import ./splice { Splice }

pub type Gesture = cut | paste | other

// The clipboard outlasts a deletion that's made between a cut and its paste.
pub type Cuttings { last_removed: List<Cutting> = [], on_clipboard: List<Cutting> = [] }

pub fn Cuttings.new() -> Cuttings { Cuttings {} }

pub fn Cuttings.filter(self, keeps: fn(Cutting) -> Bool) -> Cuttings {
  Cuttings { last_removed: @last_removed.filter(keeps), on_clipboard: @on_clipboard.filter(keeps) }
}

// If the edit is a paste, returns where the lines were whose intents it dropped.
pub fn Cuttings.rewrite(
  edit self,
  edit draft: Manuscript,
  text: Str,
  splice: Splice,
  gesture: Gesture,
) -> List<Int> {
  claim if gesture == :paste {
    intents.accounts_for(
      result,
      old draft.intents,
      draft.intents,
      old draft.text,
      text,
      intents.as_paste(splice, text, old @on_clipboard),
    )
  }

  match gesture {
    :cut => {
      @on_clipboard.clear()
      _ = draft.rewrite(text, splice, edit @on_clipboard)
      @last_removed = @on_clipboard
    }
    :paste => {
      @last_removed = @on_clipboard + @last_removed.filter(
        removed => not @on_clipboard.any(held => held.words == removed.words)
      )
      (before, pasted) = (copy draft, intents.as_paste(splice, text, @on_clipboard))
      _ = draft.rewrite(text, pasted, edit @last_removed)
      return intents.dropped(before.intents, draft.intents, before.text, text, pasted)
    }
    :other => _ = draft.rewrite(text, splice, edit @last_removed)
  }

  []
}
