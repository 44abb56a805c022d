fn span(start: Instant, end: Instant) -> Span { Span { start, end } }

fn timeline_of(spans: [Span]) -> Timeline {
  var timeline = Timeline()
  for one in spans { timeline.add(one) }
  timeline
}

test "spans that only touch have no time in common" {
  expect span(1, 5).intersection(span(3, 9)) == span(3, 5)
  expect not span(1, 5).overlaps(span(5, 9))
  expect all_time.intersection(span(5, 9)) == span(5, 9)
}

test "spans that overlap or touch are joined, and others are kept apart" {
  timeline = timeline_of([span(8, 9), span(1, 3), span(3, 5), span(4, 7)])
  expect timeline.spans == [span(1, 7), span(8, 9)]
}

test "taking away the middle of a span cuts it in two" {
  rest = timeline_of([all_time]).without(timeline_of([span(3, 5)]))
  expect rest.spans == [span(open_start, 3), span(5, open_end)]
}

// Generated spans lie close together, so that they often overlap or touch.
type Start = Int where 0 <= it < 16
type Length = Int where 1 <= it <= 4

fn spans_of(drawn: [(Start, Length)]) -> List<Span> {
  drawn.map(((start, length)) => span(start, start + length))
}

// Finds the longest runs of the instants that pass the test, by trying each instant in turn.
fn runs(is_included: fn(Int) -> Bool) -> List<Span> {
  var found = List<Span>(), start = 0
  for instant in 0..=20 {
    if is_included(instant) { continue }
    if start < instant { found.push(span(start, instant)) }
    start = instant + 1
  }

  found
}

test "timelines agree with trying every instant" (
  added: List<(Start, Length)>,
  removed: List<(Start, Length)>,
) {
  expected = runs(at => added.any(((start, length)) => start <= at < start + length))
  expect timeline_of(spans_of(added)).spans == expected

  rest = timeline_of(spans_of(added)).without(timeline_of(spans_of(removed)))
  expect rest.spans == runs(at => {
    added.any(((start, length)) => start <= at < start + length)
      and not removed.any(((start, length)) => start <= at < start + length)
  })
}

test "cutting a timeline to a span agrees with trying every instant" (
  added: List<(Start, Length)>,
  from: Start,
  width: Length,
) {
  expect timeline_of(spans_of(added)).within(span(from, from + width)).spans == runs(at => {
    from <= at < from + width and added.any(((start, length)) => start <= at < start + length)
  })
}

test "the time that two timelines share agrees with trying every instant" (
  one: List<(Start, Length)>,
  other: List<(Start, Length)>,
  from: Start,
  width: Length,
) {
  window = each(all_time, span(from, from + width))
  common = timeline_of(spans_of(one)).intersection(timeline_of(spans_of(other)), window)
  expect common.spans == runs(at => {
    window.start <= at < window.end
      and one.any(((start, length)) => start <= at < start + length)
      and other.any(((start, length)) => start <= at < start + length)
  })
}
