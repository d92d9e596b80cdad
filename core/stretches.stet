// The loaded items, by position.

import ./edits { Edit, origin, shifted }
import ./length { Length, stays_refused }
import ./spans { Span, SpanSet, any_covers, max_length }

// A long reply is cut into chunks of this many items, and neighbors are joined up to it.
const max_chunk_size = 256

// Items at consecutive positions. A stretch is one chunk, or several that touch.
type Chunk<T: Owned> { start: Size, items: List<T> }

fn Chunk.end(self) -> Int { @start + @items.size }

// `positions` says the same as `chunks`, in one span for each stretch, which is quicker to plan
// with.
pub type Stretches<T: Owned> { chunks: List<Chunk<T>>, pub readonly positions: SpanSet }
  claim are_in_order(@chunks)
  claim every p: Int { @positions.covers(p) == (item_in(@chunks, p) is not none) }
  // An edit visits each later chunk, so their number mustn't grow with the edits that came before.
  claim are_joined(@chunks)
  // Splitting a chunk copies its items, so none may be long.
  claim are_small(@chunks)

spec fn are_in_order<T: Owned>(chunks: [Chunk<T>]) -> Bool {
  (every chunk in chunks { chunk.start < chunk.end() <= max_length })
    and every j in 0..chunks.size {
      every i in 0..j { chunks[i].end() <= chunks[j].start }
    }
}

spec fn are_small<T: Owned>(chunks: [Chunk<T>]) -> Bool {
  every chunk in chunks { chunk.items.size <= max_chunk_size }
}

// Whether the chunk at `at` touches the next, and the two would fit in one.
spec fn can_join<T: Owned>(chunks: [Chunk<T>], at: Int) -> Bool {
  0 <= at < chunks.size - 1
    and chunks[at].end() == chunks[at + 1].start
    and chunks[at].items.size + chunks[at + 1].items.size <= max_chunk_size
}

spec fn are_joined<T: Owned>(chunks: [Chunk<T>]) -> Bool {
  every at: Int { not can_join(chunks, at) }
}

// The same, except for the chunks from `first` to `last`.
spec fn are_joined_except<T: Owned>(chunks: [Chunk<T>], first: Int, last: Int) -> Bool {
  every at: Int {
    if can_join(chunks, at) { first <= at <= last }
  }
}

spec fn item_in<T: Owned>(chunks: [Chunk<T>], position: Int) -> T? {
  chunk = try chunks.first_where(chunk => chunk.start <= position < chunk.end())
  chunk.items[position - chunk.start]
}

// Claims use this in place of `get`, so that they don't rely on its search.
pub spec fn Stretches.item(self, position: Int) -> T? { item_in(@chunks, position) }

pub spec fn Stretches.ends_by(self, length: Int) -> Bool {
  every p: Int {
    if @item(p) is not none { p < length }
  }
}

pub fn Stretches.new() -> Stretches<T> {
  claim every p: Int { result.item(p) is none }

  Stretches { chunks: [], positions: SpanSet() }
}

pub fn Stretches.of(start: Size, take items: List<T>) -> Stretches<T> {
  require start + items.size <= max_length

  claim every p in 0..max_length { identical(result.item(p), (old items).get(p - start)) }

  positions = SpanSet.of([Span(start, start + items.size)])
  var chunks = List<Chunk<T>>()
  for at, item in take items {
    invariant are_in_order(chunks) and are_joined(chunks) and are_small(chunks)
    invariant if chunks.last() is some(last) { last.end() == start + at } else { at == 0 }
    invariant every p: Int {
      identical(item_in(chunks, p), (old items)[..at].get(p - start))
    }

    if edit chunks.last() is some(last) and last.items.size < max_chunk_size {
      last.items.push(item)
    } else {
      chunks.push(Chunk { start: start + at, items: [item] })
    }
  }

  Stretches { chunks, positions }
}

pub fn Stretches.get(self, position: Int) -> read T? {
  claim identical(result, @item(position))

  chunk = try @chunks.get(count_ending_by(@chunks, position))
  if chunk.start <= position { chunk.items[position - chunk.start] } else { none }
}

// Moves in the items of `other`, which replace any at the same positions.
pub fn Stretches.put_all(edit self, take other: Stretches<T>) {
  claim every p: Int {
    identical(@item(p), (old other).item(p) else (old self).item(p))
  }

  Stretches { chunks, positions } = take other
  for at, chunk in take chunks {
    invariant every p: Int {
      identical(item_in(@chunks, p), item_in((old other).chunks[..at], p) else (old self).item(p))
    }

    put(edit @chunks, chunk)
  }

  @positions.add_all(positions)
}

// Drops the items at these positions, and moves no others.
pub fn Stretches.remove_all(edit self, dropped: SpanSet) {
  claim @positions.is_without(old @positions, dropped)
  claim every p: Int {
    identical(@item(p), if dropped.covers(p) { none } else { (old self).item(p) })
  }

  // The highest go first, so that closing up after a span moves only what's kept.
  for at, span in reverse dropped.spans {
    invariant every p: Int {
      identical(
        item_in(@chunks, p),
        if any_covers(dropped.spans[at..], p) { none } else { (old self).item(p) },
      )
    }

    gap = clear(edit @chunks, span)
    join_around(edit @chunks, gap)
    @positions.remove(span)
  }
}

// Drops the items that an edit deletes, and moves those that follow it.
pub fn Stretches.apply(edit self, change: Edit) {
  require change.at + change.deleted <= max_length, change.at + change.inserted <= max_length
  require if @chunks.last() is some(last) {
    last.end() - change.deleted + change.inserted <= max_length
  }

  claim every p: Int {
    identical(@item(p), if change.source(p) is some(q) { (old self).item(q) } else { none })
  }

  first_moved = clear(edit @chunks, Span(change.at, change.at + change.deleted))
  move_from(edit @chunks, first_moved, change.inserted - change.deleted)
  prove every p: Int {
    identical(
      item_in(@chunks, p),
      if change.source(p) is some(q) { (old self).item(q) } else { none },
    )
  }

  join_around(edit @chunks, first_moved)
  @positions = shifted(@positions, change)
}

// The edits have to fit the length of a list that these items are in, so that none is moved past
// the longest list.
pub fn Stretches.apply_all(edit self, changes: [Edit], bounds: ProofOnly<Length>) {
  proved require @ends_by(bounds.at_least), bounds.through(changes) is not none

  claim every p: Int {
    identical(@item(p), if origin(changes, p) is some(q) { (old self).item(q) } else { none })
  }

  for at, change in changes {
    invariant bounds.through(changes[..at]) is some(now) and @ends_by(now.at_least)
    invariant every p: Int {
      identical(
        @item(p),
        if origin(changes[..at], p) is some(q) { (old self).item(q) } else { none },
      )
    }

    proof stays_refused(bounds, changes, at + 1)
    prove if @chunks.last() is some(last) { @item(last.end() - 1) is not none }
    @apply(change)
  }
}

fn count_ending_by<T: Owned>(chunks: [Chunk<T>], position: Int) -> Int {
  proved require are_in_order(chunks)

  claim 0 <= result <= chunks.size
  claim every i, chunk in chunks { (i < result) == (chunk.end() <= position) }

  chunks.partition_point(chunk => chunk.end() <= position)
}

// Whether the chunks before `index` end by `span`, and the rest begin after it.
spec fn is_gap_at<T: Owned>(chunks: [Chunk<T>], index: Int, span: Span) -> Bool {
  0 <= index <= chunks.size and every i, chunk in chunks {
    if i < index { chunk.end() <= span.start } else { span.end <= chunk.start }
  }
}

// Splits any chunk that lies across `position`, and returns the number of chunks before it.
fn split<T: Owned>(edit chunks: List<Chunk<T>>, position: Size) -> Int {
  proved require are_in_order(chunks)

  claim are_in_order(chunks) and is_gap_at(chunks, result, Span(position, position))
  claim every p: Int { identical(item_in(chunks, p), item_in(old chunks, p)) }

  at = count_ending_by(chunks, position)
  if at == chunks.size or position <= chunks[at].start { return at }

  items = chunks[at].items.split_off(position - chunks[at].start)
  chunks[at].items.shrink_to_fit()  // Or each piece could keep room for the whole chunk.
  chunks.insert(at + 1, Chunk { start: position, items })
  at + 1
}

// Drops the items in `span`, and returns the number of chunks before it.
fn clear<T: Owned>(edit chunks: List<Chunk<T>>, span: Span) -> Int {
  proved require are_in_order(chunks)

  claim are_in_order(chunks) and is_gap_at(chunks, result, span)
  claim if are_joined(old chunks) { are_joined_except(chunks, result - 2, result) }
  claim if are_small(old chunks) { are_small(chunks) }
  claim every p: Int {
    identical(item_in(chunks, p), if span.has(p) { none } else { item_in(old chunks, p) })
  }

  first = split(edit chunks, span.start)
  past = split(edit chunks, span.end)
  chunks.remove_range(first, past)
  first
}

fn move_from<T: Owned>(edit chunks: List<Chunk<T>>, first: Size, distance: Int) {
  proved require every at in first..chunks.size { 0 <= chunks[at].start + distance <= max_length }

  claim chunks.size == old chunks.size
  claim every i, was in old chunks {
    identical(chunks[i].items, was.items)
      and chunks[i].start == was.start + if i < first { 0 } else { distance }
  }

  for at in first..chunks.size { chunks[at].start += distance }
}

fn put<T: Owned>(edit chunks: List<Chunk<T>>, take chunk: Chunk<T>) {
  proved require are_in_order(chunks), chunk.start < chunk.end() <= max_length

  claim are_in_order(chunks)
  claim if are_joined(old chunks) { are_joined(chunks) }
  claim if are_small(old chunks) and (old chunk).items.size <= max_chunk_size { are_small(chunks) }
  claim every p in 0..max_length {
    identical(
      item_in(chunks, p),
      (old chunk).items.get(p - (old chunk).start) else item_in(old chunks, p),
    )
  }

  at = clear(edit chunks, Span(chunk.start, chunk.end()))
  chunks.insert(at, chunk)
  join_if_small(edit chunks, at + 1)
  join_around(edit chunks, at)
}

// Joins what can be joined after a cut just before the chunk at `at`. The chunks on each side of
// the cut may have shrunk, so each may now fit with either of its neighbors.
fn join_around<T: Owned>(edit chunks: List<Chunk<T>>, at: Size) {
  proved require are_in_order(chunks)

  claim are_in_order(chunks)
  claim if are_joined_except(old chunks, at - 2, at) { are_joined(chunks) }
  claim if are_small(old chunks) { are_small(chunks) }
  claim every p: Int { identical(item_in(chunks, p), item_in(old chunks, p)) }

  join_if_small(edit chunks, at)
  join_if_small(edit chunks, at - 1)
  join_if_small(edit chunks, at - 2)
}

// Joins the chunk at `at` with the next, if both exist and they touch.
fn join_if_small<T: Owned>(edit chunks: List<Chunk<T>>, at: Int) {
  proved require are_in_order(chunks)

  claim are_in_order(chunks)
  claim if are_small(old chunks) { are_small(chunks) }
  claim every first: Int {
    if are_joined_except(old chunks, first, at) { are_joined_except(chunks, first, at - 1) }
  }

  claim every p: Int { identical(item_in(chunks, p), item_in(old chunks, p)) }

  if at < 0 or at >= chunks.size - 1 or chunks[at].end() != chunks[at + 1].start { return }
  if chunks[at].items.size + chunks[at + 1].items.size > max_chunk_size { return }
  next = chunks.remove(at + 1)
  chunks[at].items.append(take next.items)
}
