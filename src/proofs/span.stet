part of span

// Since the items are apart, adding up their overlaps counts no second twice.
proof fn overlaps_add_up(spans: Spans, span: Span) {
  decreases span.end - span.start
  claim spans.items.sum(item => item.overlap(span)) == spans.seconds_in(span)

  if span.start < span.end {
    last = span.end - 1
    shorter = Span { start: span.start, end: last }
    overlaps_add_up(spans, shorter)
    is_in_one_item(spans, last)
    prove spans.items.sum(item => item.overlap(span))
      == spans.items.sum(item => item.overlap(shorter)) + spans.items.count(item => item.has(last))
  }
}

proof fn is_in_one_item(spans: Spans, time: Int) {
  claim spans.items.count(item => item.has(time)) == Int(spans.has(time))
}
