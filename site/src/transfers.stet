// Files that come onto the shelf, or go out from it.
import widgets/toasts
import ./shelf
import ./story/formats

pub action open(files: List<File>) {
  queue if running

  for file in files {
    name = Files.name(file)
    if await Files.read_text(file) is some(contents)
        and formats.read(name, contents) is some(opened) {
      shelf.add(opened)
    } else {
      toasts.show(
        "“{name}” isn’t plain text or a backup from this page. Try pasting its text.",
        kind: :error,
      )
    }
  }
}

pub fn download_text() { download(shelf.manuscript.text, "txt") }
pub fn download_backup() { download(formats.backup_of(shelf.manuscript), "json") }

fn download(contents: Str, extension: Str) {
  name = "{shelf.manuscript.shown_title()}.{extension}"
  Files.download(Files.from_bytes(name, "application/octet-stream", contents.bytes))
}
