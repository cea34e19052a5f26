type Small = Int where 0 <= it <= 20

fn span_of(ends: (Small, Small)) -> Span {
  Span { start: min(ends.0, ends.1), end: max(ends.0, ends.1) }
}

fn seconds_of(span: Span) -> List<Int> { List.filled_by(span.seconds(), i => span.start + i) }

test "Spans agrees with a list of seconds" (removed: List<(Small, Small)>, ends: (Small, Small)) {
  whole = Span { start: 2, end: 18 }
  var spans = Spans.of(whole), model = seconds_of(whole)
  for (start, end) in removed {
    spans.remove(span_of((start, end)))
    model.retain(second => not (min(start, end) <= second < max(start, end)))
  }

  asked = span_of(ends)
  in_both = seconds_of(asked).filter(second => model.has(second))
  expect spans.items.flat_map(seconds_of) == model
  expect spans.within(asked).flat_map(seconds_of) == in_both
  expect spans.overlap(asked) == in_both.size
  if asked.seconds() > 0 {
    expect spans.covers(asked) == (in_both.size == asked.seconds())
  }
}
