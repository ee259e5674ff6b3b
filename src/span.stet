// The bytes from `start` up to, but not including, `end`.
pub data Span { start: Size, end: Size } where start <= end

pub fn Span.sized(start: Size, size: Size) -> Span { Span { start, end: start + size } }

pub fn Span.size(self) -> Size { @end - @start }

pub fn Span.has(self, byte: Int) -> Bool { @start <= byte < @end }

pub fn Span.counted_from(self, origin: Size) -> Span { Span.sized(@start - origin, @size()) }

pub fn Span.moved_by(self, distance: Int) -> Span { Span.sized(@start + distance, @size()) }

pub fn Span.overlaps(self, other: Span) -> Bool { max(@start, other.start) < min(@end, other.end) }

// Returns the shortest span that holds both.
pub fn Span.hull(self, other: Span) -> Span {
  Span { start: min(@start, other.start), end: max(@end, other.end) }
}

pub spec fn covers(spans: [Span], byte: Int) -> Bool {
  any span in spans { span.has(byte) }
}
