// A stretch of some text, in bytes.
pub data Span { start: Int, end: Int }

pub fn Span.cut_from(self, text: Str) -> Str { text[@start..@end] }

pub fn Span.moved_by(self, offset: Int) -> Span {
  Span { start: @start + offset, end: @end + offset }
}

pub fn Span.through(self, last: Span) -> Span { Span { start: @start, end: last.end } }

pub fn Span.has(self, at: Int) -> Bool { @start <= at < @end }

pub fn Span.size(self) -> Int { @end - @start }
