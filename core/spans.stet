// Ranges of positions, and sets of positions that are stored as ranges.

// No list is longer than this, so every position is less than it.
pub const max_length: Size = 1 << 56

// The positions from `start` up to but not including `end`.
pub data Span { start: Size, end: Size } where start <= end

pub fn Span.new(start: Size, end: Size) -> Span {
  require start <= end

  Span { start, end }
}

pub fn Span.size(self) -> Size { @end - @start }

pub fn Span.has(self, position: Int) -> Bool { @start <= position < @end }

Span is Shown {
  fn text(self) -> Text { "{@start}..{@end}" }
}

// A set of positions, whose cost depends on how many spans it has and not on how long they are.
pub type SpanSet { pub readonly spans: List<Span> }
  claim are_apart(@spans)

// Whether the spans are in order, and none is empty or touches another.
pub spec fn are_apart(spans: [Span]) -> Bool {
  (every span in spans { span.start < span.end }) and every j in 0..spans.size {
    every i in 0..j { spans[i].end < spans[j].start }
  }
}

// Claims use this in place of `has`, so that they don't rely on its search.
pub spec fn SpanSet.covers(self, position: Int) -> Bool { any_covers(@spans, position) }

pub spec fn any_covers(spans: [Span], position: Int) -> Bool {
  any span in spans { span.start <= position < span.end }
}

pub fn SpanSet.new() -> SpanSet {
  claim result.spans == []

  SpanSet { spans: [] }
}

// The spans may overlap, and be in any order.
pub fn SpanSet.of(spans: [Span]) -> SpanSet {
  claim every p: Int { result.covers(p) == any_covers(spans, p) }

  var set = SpanSet()
  for span in spans { set.add(span) }

  set
}

pub fn SpanSet.is_empty(self) -> Bool { @spans.is_empty() }

// Returns the number of positions.
pub fn SpanSet.size(self) -> Int {
  claim result == @count() and result >= @spans.size

  proof sizes_add_up(@spans, max_length)
  @spans.sum(span => span.end - span.start)
}

// Claims use this in place of `size`, so that they don't rely on its sum.
pub spec fn SpanSet.count(self) -> Int { count_below(@spans, max_length) }

// The number of positions before `end` that the spans cover.
pub spec fn count_below(spans: [Span], end: Int) -> Int {
  range_list(0, end).count(p => any_covers(spans, p))
}

pub proof fn sizes_add_up(spans: [Span], end: Int) {
  require are_apart(spans), end >= 0
  decreases end

  claim count_below(spans, end) == spans.sum(span => min(span.end, end) - min(span.start, end))

  if end > 0 {
    sizes_add_up(spans, end - 1)
    if spans.find_where(span => span.start < end <= span.end) is some(at) {
      // The position before `end` adds one to the span that it's in, and nothing to the others.
      sum_differs_at(
        spans,
        at,
        span => min(span.end, end) - min(span.start, end),
        span => min(span.end, end - 1) - min(span.start, end - 1),
      )
    }
  }
}

pub fn SpanSet.has(self, position: Int) -> Bool {
  claim result == @covers(position)

  @spans.get(@count_ending_by(position)) is some(span) and span.start <= position
}

pub fn SpanSet.has_all(self, span: Span) -> Bool {
  require span.start < span.end

  claim result == every p in span.start..span.end { @covers(p) }

  // Spans don't touch, so the position after one isn't covered.
  prove every found in @spans { not @covers(found.end) }
  @spans.get(@count_ending_by(span.start)) is some(found)
    and found.start <= span.start
    and span.end <= found.end
}

// This searches for each of `other`'s spans, so it's quick if that has few.
pub fn SpanSet.has_any(self, other: SpanSet) -> Bool {
  claim result == any p: Int { @covers(p) and other.covers(p) }

  for span in other.spans {
    if @spans.get(@count_ending_by(span.start)) is some(found) and found.start < span.end {
      prove @covers(max(span.start, found.start)) and other.covers(max(span.start, found.start))
      return true
    }
  }

  false
}

// Returns how far a position is from the nearest one in the set, which is 0 if it's in the set.
pub fn SpanSet.distance_to(self, position: Size) -> Size {
  proved require @spans.size > 0

  claim any span in @spans { span.start - result <= position < span.end + result }
  claim every span in @spans {
    result <= max(max(span.start - position, position - span.end + 1), 0)
  }

  at = @count_ending_by(position)
  if at == @spans.size { return position - @spans[at - 1].end + 1 }
  to_next = max(@spans[at].start - position, 0)
  if at == 0 { to_next } else { min(to_next, position - @spans[at - 1].end + 1) }
}

pub fn SpanSet.add(edit self, span: Span) {
  claim every p: Int { @covers(p) == ((old self).covers(p) or span.has(p)) }

  if span.size() == 0 { return }

  // Most sets are built in order, which needs no search.
  if (@spans.last()?.end else -1) < span.start {
    @spans.push(span)
    return
  }

  // The spans from `first` up to `past` overlap or touch the new one, and merge with it.
  first = @count_ending_by(span.start - 1)
  past = @count_starting_before(span.end + 1)
  merged = if first < past {
    Span(min(span.start, @spans[first].start), max(span.end, @spans[past - 1].end))
  } else {
    span
  }

  @spans.replace_range(first, past, [merged])
}

pub fn SpanSet.remove(edit self, span: Span) {
  claim every p: Int { @covers(p) == ((old self).covers(p) and not span.has(p)) }

  first = @count_ending_by(span.start)
  past = @count_starting_before(span.end)
  if span.size() == 0 or first >= past { return }

  var rest = List<Span>()
  if @spans[first].start < span.start { rest.push(Span(@spans[first].start, span.start)) }
  if span.end < @spans[past - 1].end { rest.push(Span(span.end, @spans[past - 1].end)) }
  @spans.replace_range(first, past, rest)
}

pub fn SpanSet.add_all(edit self, other: SpanSet) {
  claim every p: Int { @covers(p) == ((old self).covers(p) or other.covers(p)) }

  for span in other.spans { @add(span) }
}

pub fn SpanSet.remove_all(edit self, other: SpanSet) {
  claim every p: Int { @covers(p) == ((old self).covers(p) and not other.covers(p)) }

  for span in other.spans { @remove(span) }
}

// This takes one pass over each set. `remove_all` is quicker only if `other` has few spans.
pub fn SpanSet.without(self, other: SpanSet) -> SpanSet {
  claim every p: Int { result.covers(p) == (@covers(p) and not other.covers(p)) }

  @intersection(other.complement())
}

pub fn SpanSet.intersection(self, other: SpanSet) -> SpanSet {
  claim every p: Int { result.covers(p) == (@covers(p) and other.covers(p)) }

  var common = List<Span>(), mine = 0, theirs = 0
  while mine < @spans.size and theirs < other.spans.size {
    invariant every span in common {
      if mine < @spans.size and theirs < other.spans.size {
        span.end < max(@spans[mine].start, other.spans[theirs].start)
      }
    }

    invariant every p: Int {
      (@covers(p) and other.covers(p))
        == (any_covers(common, p)
          or (any_covers(@spans[mine..], p) and any_covers(other.spans[theirs..], p)))
    }

    decreases @spans.size - mine + other.spans.size - theirs

    start = max(@spans[mine].start, other.spans[theirs].start)
    end = min(@spans[mine].end, other.spans[theirs].end)
    if start < end { common.push(Span(start, end)) }
    if @spans[mine].end == end { mine += 1 } else { theirs += 1 }
  }

  SpanSet { spans: common }
}

// This searches for each of `other`'s spans, so it's quick if that has few. If `enough` is given,
// it stops once it has found that many spans.
pub fn SpanSet.intersection_by_search(self, other: SpanSet, enough: Size? = none) -> SpanSet {
  claim every p: Int {
    if result.covers(p) { @covers(p) and other.covers(p) }
  }

  claim result.spans.size == enough or every p: Int {
    if @covers(p) and other.covers(p) { result.covers(p) }
  }

  var common = SpanSet()
  for at, span in other.spans {
    overlapping = @spans[@count_ending_by(span.start)..@count_starting_before(span.end)]
    for done, found in overlapping {
      invariant every p: Int {
        common.covers(p)
          == ((@covers(p) and any_covers(other.spans[..at], p))
            or (span.has(p) and any_covers(overlapping[..done], p)))
      }

      if common.spans.size == enough { return common }
      common.add(Span(max(found.start, span.start), min(found.end, span.end)))
    }
  }

  common
}

// Whether this has just the positions of `all` that aren't in `dropped`.
pub spec fn SpanSet.is_without(self, all: SpanSet, dropped: SpanSet) -> Bool {
  every p: Int { @covers(p) == (all.covers(p) and not dropped.covers(p)) }
}

// Drops the positions after the last one that's also in `other`. If there's none, all are kept.
pub fn SpanSet.cut_after_last_shared(edit self, other: SpanSet) {
  claim every p: Int {
    @covers(p) == ((old self).covers(p) and not (old self).is_after_last_shared(other, p))
  }

  if @intersection(other).spans.last() is some(last) {
    prove @covers(last.end - 1) and other.covers(last.end - 1)
    @remove(Span(last.end, max_length))
  }
}

// Whether the two sets share some positions, and all of those are before `position`.
pub spec fn SpanSet.is_after_last_shared(self, other: SpanSet, position: Int) -> Bool {
  (any q in 0..position { @covers(q) and other.covers(q) })
    and every q in position..max_length { not (@covers(q) and other.covers(q)) }
}

pub fn SpanSet.complement(self) -> SpanSet {
  claim every p: Int { result.covers(p) == (0 <= p < max_length and not @covers(p)) }

  var gaps = List<Span>(), start: Size = 0
  for at, span in @spans {
    invariant start == if at == 0 { 0 } else { @spans[at - 1].end }
    invariant are_apart(gaps) and every gap in gaps { gap.end < start }
    invariant every p: Int { any_covers(gaps, p) == (0 <= p < start and not @covers(p)) }

    if start < span.start { gaps.push(Span(start, span.start)) }
    start = span.end
  }

  if start < max_length { gaps.push(Span(start, max_length)) }
  SpanSet { spans: gaps }
}

fn SpanSet.count_ending_by(self, position: Int) -> Int {
  claim 0 <= result <= @spans.size
  claim every i, span in @spans { (i < result) == (span.end <= position) }

  @spans.partition_point(span => span.end <= position)
}

fn SpanSet.count_starting_before(self, position: Int) -> Int {
  claim 0 <= result <= @spans.size
  claim every i, span in @spans { (i < result) == (span.start < position) }

  @spans.partition_point(span => span.start < position)
}
