// Lemmas about the notices that are applied in one call.

part of partlist

proof fn followed_twice<T: Owned>(
  a: PartList<T>,
  b: PartList<T>,
  c: PartList<T>,
  earlier: [Edit],
  later: [Edit],
) {
  require b.has_moved(a, earlier), c.has_moved(b, later)

  claim c.has_moved(a, earlier + later)
  claim if b.has_followed(a, earlier) and c.has_followed(b, later) {
    c.has_followed(a, earlier + later)
  }

  length.through_join(a.bounds, earlier, later)
  prove every p: Int {
    origin(earlier + later, p)
      == if origin(later, p) is some(q) { origin(earlier, q) } else { none }
  } by {
    edits.origin_of_join(earlier, later, p)
  }
}
