// The lines that have been taken out of the text, and may come back with their intents.
import ./intents { Cutting }
import ./manuscript { Manuscript }
import ./splice { Splice }

pub type Gesture = cut | paste | other

// The clipboard outlasts a deletion that's made between a cut and its paste.
pub type Cuttings { last_removed: List<Cutting> = [], on_clipboard: List<Cutting> = [] }

pub fn Cuttings.new() -> Cuttings { Cuttings {} }

pub fn Cuttings.filter(self, keeps: fn(Cutting) -> Bool) -> Cuttings {
  Cuttings { last_removed: @last_removed.filter(keeps), on_clipboard: @on_clipboard.filter(keeps) }
}

pub fn Cuttings.rewrite(
  edit self,
  edit draft: Manuscript,
  text: Str,
  splice: Splice,
  gesture: Gesture,
) {
  match gesture {
    :cut => {
      @on_clipboard.clear()
      draft.rewrite(text, splice, edit @on_clipboard)
      @last_removed = @on_clipboard
    }
    :paste => {
      @last_removed = @on_clipboard + @last_removed.filter(
        removed => not @on_clipboard.any(held => held.words == removed.words)
      )
      draft.rewrite(text, intents.as_paste(splice, text, @on_clipboard), edit @last_removed)
    }
    :other => draft.rewrite(text, splice, edit @last_removed)
  }
}
