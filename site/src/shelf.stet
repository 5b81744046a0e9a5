// The manuscripts that are kept in this browser, and which of them is open.
import page
import storage
import ./story/manuscript { Manuscript }
import ./story/sample

// The sample is always on the shelf. It's only stored once it has been changed.
const sample_key = "sample"
const sample_chapter = sample.chapter()

live saved = storage.records<Manuscript>("manuscripts")

// This is read only once, so that two tabs can have different manuscripts open.
var chosen: Text = Storage.get(:local, "open") else sample_key

pub live open_key: Text = if @saved.all.has(@chosen) { @chosen } else { sample_key }
pub live manuscript: Manuscript = @saved.all.get(@open_key) else sample_chapter
pub live is_sample = @open_key == sample_key
pub live is_loading = @saved.is_loading
pub live is_failing = @saved.has_failed or @saved.is_unavailable

pub data Spine { key id: Text, title: Text }

pub live spines = spines_of(@saved.all)

fn spines_of(all: Map<Text, Manuscript>) -> List<Spine> {
  var found = all.map((id, kept) => Spine { id, title: kept.shown_title() })
  if not all.has(sample_key) {
    found.push(Spine { id: sample_key, title: sample_chapter.title })
  }

  found.sorted_by(spine => spine.title.lower_ascii())
}

pub fn save(changed: Manuscript) { @saved.set(@open_key, changed) }

pub fn open(key: Str) {
  @chosen = key

  // If this can't be stored, the next visit just opens on another manuscript.
  _ = Storage.set(:local, "open", key)
}

pub fn add(added: Manuscript) {
  key = page.uuid()
  @saved.set(key, added)
  open(key)
}

pub fn remove(key: Str) { @saved.remove(key) }
