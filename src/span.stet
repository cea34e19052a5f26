import ./units { Second }

part proofs/span

// The seconds from `start` up to, but not including, `end`.
pub data Span { start: Second, end: Second } where start <= end

pub fn Span.seconds(self) -> Int { @end - @start }

pub spec fn Span.has(self, time: Int) -> Bool { @start <= time < @end }

// Returns how many seconds are in both spans.
pub fn Span.overlap(self, other: Span) -> Int {
  max(min(@end, other.end) - max(@start, other.start), 0)
}

// A set of seconds, kept as spans that are in order and don't touch.
pub type Spans { pub readonly items: List<Span> = [] }
  claim every i in 0..@items.size { @items[i].start < @items[i].end }
  claim every j in 0..@items.size {
    every i in 0..j { @items[i].end < @items[j].start }
  }

pub fn Spans.of(span: Span) -> Spans {
  claim every time: Int { result.has(time) == span.has(time) }

  if span.seconds() == 0 { Spans {} } else { Spans { items: [span] } }
}

pub spec fn Spans.has(self, time: Int) -> Bool {
  any item in @items { item.has(time) }
}

pub spec fn Spans.seconds_in(self, span: Span) -> Int {
  claim 0 <= result <= span.end - span.start

  range_list(span.start, span.end).count(time => @has(time))
}

// Returns the range of the items that end after `span` starts, and start before it ends.
fn Spans.reaching(self, span: Span) -> (Int, Int) {
  claim 0 <= result.0 <= result.1 <= @items.size
  claim every i in 0..@items.size { (i < result.0) == (@items[i].end <= span.start) }
  claim every i in 0..@items.size { (i < result.1) == (@items[i].start < span.end) }

  // The planner asks both months about each slot, so half of its calls end here.
  if @items.is_empty() or span.end <= @items[0].start { return (0, 0) }
  if @items[@items.size - 1].end <= span.start { return (@items.size, @items.size) }

  first = @items.partition_point(item => item.end <= span.start)
  (first, @items.partition_point(item => item.start < span.end))
}

// Returns the parts of this set that are inside `span`.
pub fn Spans.within(self, span: Span) -> List<Span> {
  (first, end) = @reaching(span)
  @items[first..end].map(item => {
    Span { start: max(item.start, span.start), end: min(item.end, span.end) }
  })
}

// Returns how many of the seconds in `span` are in this set.
pub fn Spans.overlap(self, span: Span) -> Int {
  claim result == @seconds_in(span)

  proof overlaps_add_up(self, span)
  (first, end) = @reaching(span)
  @items[first..end].sum(item => item.overlap(span))
}

// Returns whether all of `span` is in this set.
pub fn Spans.covers(self, span: Span) -> Bool {
  claim if span.seconds() > 0 {
    result == every time: Int {
      if span.has(time) { @has(time) }
    }
  }

  (first, _) = @reaching(span)

  // If some second is missing, it's the span's first, or the one just after the item that has that.
  prove if @has(span.start) { first < @items.size and @items[first].has(span.start) }
  prove if first < @items.size { not @has(@items[first].end) }
  @items.get(first) is some(item) and item.start <= span.start and span.end <= item.end
}

pub fn Spans.remove(edit self, span: Span) {
  claim every time: Int { @has(time) == ((old self).has(time) and not span.has(time)) }

  (first, end) = @reaching(span)
  if first == end or span.seconds() == 0 { return }
  from = @items[first].start
  to = @items[end - 1].end
  spec before = @items
  @items.remove_range(first, end)
  if span.end < to { @items.insert(first, Span { start: span.end, end: to }) }
  if from < span.start { @items.insert(first, Span { start: from, end: span.start }) }

  // Each old item's seconds outside `span` are at a known place in the new list.
  spec shift = @items.size - before.size
  prove every i in 0..first { @items[i] == before[i] }
  prove every i in end..before.size { @items[i + shift] == before[i] }

  // So are the two ends that stick out past `span`.
  prove if from < span.start { @items[first] == Span { start: from, end: span.start } }
  prove if span.end < to { @items[end - 1 + shift] == Span { start: span.end, end: to } }
}
