// Spans of time, and sets of them. Time is counted in whole seconds since the start of 1970, UTC.

// The instants just outside the years 0 to 9999, which stand for a span's open start and open end.
pub const open_start = -62_167_219_201
pub const open_end = 253_402_300_800

pub type Instant = Int where open_start <= it <= open_end

// A span includes its start and excludes its end, and is never empty.
pub data Span { start: Instant, end: Instant } where start < end

pub const all_time = Span { start: open_start, end: open_end }

pub spec fn Span.has(self, instant: Int) -> Bool { @start <= instant < @end }

pub spec fn Span.contains(self, other: Span) -> Bool { @start <= other.start and other.end <= @end }

pub fn Span.overlaps(self, other: Span) -> Bool { @start < other.end and other.start < @end }

// Returns the time that is in both spans.
pub fn Span.intersection(self, other: Span) -> Span {
  require @overlaps(other)

  Span { start: max(@start, other.start), end: min(@end, other.end) }
}

// Returns the shortest span that contains both.
pub fn Span.hull(self, other: Span) -> Span {
  Span { start: min(@start, other.start), end: max(@end, other.end) }
}

// A set of instants, kept as the fewest spans that make it up, in order.
pub type Timeline { pub readonly spans: List<Span> }
  claim are_apart(@spans)

// Each span ends before any later one starts, so no two overlap or even touch.
pub spec fn are_apart(spans: [Span]) -> Bool {
  every i in 0..spans.size {
    every j in i + 1..spans.size { spans[i].end < spans[j].start }
  }
}

pub spec fn any_has(spans: [Span], instant: Int) -> Bool {
  any span in spans { span.has(instant) }
}

pub spec fn Timeline.has(self, instant: Int) -> Bool { any_has(@spans, instant) }

pub fn Timeline.new() -> Timeline { Timeline { spans: [] } }

pub fn Timeline.overlaps(self, span: Span) -> Bool {
  claim result == any instant: Int { span.has(instant) and @has(instant) }

  first = @spans.partition_point(known => known.end <= span.start)
  known = @spans.get(first) else return false
  prove if known.overlaps(span) { @has(max(known.start, span.start)) }
  known.overlaps(span)
}

// Adds a span, joining it to any that it overlaps or touches.
pub fn Timeline.add(edit self, span: Span) {
  claim every instant: Int {
    @has(instant) == ((old self).has(instant) or span.has(instant))
  }

  first = @spans.partition_point(known => known.end < span.start)
  after = @spans.partition_point(known => known.start <= span.end)
  if first == after {
    @spans.insert(first, span)
    return
  }

  joined = span.hull(@spans[first]).hull(@spans[after - 1])
  @spans.remove_range(first + 1, after)
  @spans[first] = joined
}

// Returns the parts of `span` that aren't in the timeline, in order.
pub fn Timeline.gaps(self, span: Span) -> List<Span> {
  claim every instant: Int {
    any_has(result, instant) == (span.has(instant) and not @has(instant))
  }

  claim every gap in result { span.contains(gap) }

  var gaps = List<Span>(), start = span.start
  first = @spans.partition_point(known => known.end <= span.start)
  for at in first..@spans.size {
    invariant start == if at == first { span.start } else { @spans[at - 1].end }
    invariant every instant: Int {
      any_has(gaps, instant) == (instant < start and span.has(instant) and not @has(instant))
    }

    known = @spans[at]
    if known.start >= span.end { break }
    if start < known.start { gaps.push(Span { start, end: known.start }) }
    start = known.end
  }

  if start < span.end { gaps.push(Span { start, end: span.end }) }
  gaps
}

// Returns the instants that are in both the timeline and the span.
pub fn Timeline.within(self, span: Span) -> Timeline {
  claim every instant: Int { result.has(instant) == (@has(instant) and span.has(instant)) }

  var inside = Timeline()
  first = @spans.partition_point(known => known.end <= span.start)
  for at in first..@spans.size {
    if not @spans[at].overlaps(span) { break }
    inside.add(@spans[at].intersection(span))
  }

  inside
}

// Returns the instants that are in both timelines and in the window.
pub fn Timeline.intersection(self, other: Timeline, window: Span) -> Timeline {
  claim every instant: Int {
    result.has(instant) == (@has(instant) and other.has(instant) and window.has(instant))
  }

  // Only the shorter one is gone through, and the longer one is searched.
  var common = Timeline()
  if @spans.size <= other.spans.size {
    for span in @within(window).spans { common.add_all(other.within(span).spans) }
  } else {
    for span in other.within(window).spans { common.add_all(@within(span).spans) }
  }

  common
}

// Returns the instants that are in this timeline and not in the other.
pub fn Timeline.without(self, other: Timeline) -> Timeline {
  claim every instant: Int {
    result.has(instant) == (@has(instant) and not other.has(instant))
  }

  var rest = Timeline()
  for span in @spans { rest.add_all(other.gaps(span)) }

  rest
}

pub fn Timeline.add_all(edit self, spans: [Span]) {
  claim every instant: Int {
    @has(instant) == ((old self).has(instant) or any_has(spans, instant))
  }

  for span in spans { @add(span) }
}
