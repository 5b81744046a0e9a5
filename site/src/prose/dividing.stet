// Cuts a text into paragraphs. Each is a line, or else all the lines that a quotation runs over, as
// it does in verse and in wrapped text.
import unicode
import ./breaks { is_scene_break }
import ./quotations { DelimiterKind }
import ./span { Span }

pub fn paragraphs_of(text: Str) -> List<Str> {
  claim not result.is_empty() and result.join("\n") == text

  inner = breaks_in_quotations(text)
  var found = List<Str>(), start = 0
  for at, byte in text.bytes {
    invariant start <= at
    invariant if found.is_empty() { start == 0 } else { found.join("\n") + "\n" == text[..start] }

    if byte == '\n' and not inner.has(at) {
      found.push(text[start..at])
      start = at + 1
    }
  }

  found.push(text[start..])
  found
}

fn breaks_in_quotations(text: Str) -> Set<Int> {
  var inner = Set<Int>(), runs = runs_in(text)
  while runs.pop() is some(run) {
    var breaks = List<Int>()
    for at in run.start..run.end {
      if text[at] == '\n' { breaks.push(at) }
    }

    if breaks.is_empty() { continue }

    found = quotations.find(run.cut_from(text)).filter(quotation => quotation.is_closed())
    var start = run.start
    for at in breaks {
      next = found.get(found.partition_point(quotation => quotation.words.end <= at - run.start))
      if next is some(quotation) and quotation.words.has(at - run.start) { continue }
      runs.push(Span { start, end: at })
      start = at + 1
    }

    // If it has come apart, each part is read again, since its marks may pair off differently.
    if start > run.start {
      runs.push(Span { start, end: run.end })
    } else {
      for at in breaks { inner.add(at) }
    }
  }

  inner
}

// The runs of lines that a quotation may lie across. Each goes from a line that has a mark to one
// where the next mark of that kind is a closing one. Those that share a line are one run.
fn runs_in(text: Str) -> List<Span> {
  var runs = List<Span>(), last_line_with = Map<DelimiterKind, Span>(), start = 0
  for written in text.split('\n') {
    line = Span { start, end: start + written.size }
    for delimiter in quotations.first_delimiters(text, line) {
      if delimiter.is_closing
          and last_line_with.get(delimiter.kind) is some(above)
          and not is_parted(above.through(line).cut_from(text)) {
        var run = above.through(line)
        while runs.last() is some(last) and last.end > run.start {
          run.start = min(run.start, last.start)
          _ = runs.pop()
        }

        runs.push(run)
      }

      last_line_with[delimiter.kind] = line
    }

    start = line.end + 1
  }

  runs
}

fn is_parted(lines: Str) -> Bool {
  lines.lines().any(line => unicode.trim(line).is_empty() or is_scene_break(line))
}
