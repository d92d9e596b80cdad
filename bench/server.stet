// Stands in for the server in the benchmarks.

import partlist { PartList, Reply, Request }

// Answers each request in full and at once. Each item is its own position.
pub fn answer(edit list: PartList<Int>, requests: [Request]) {
  for request in requests {
    items = List.filled_by(request.span.size(), n => request.span.start + n)
    list.receive(request.id, Reply { revision: request.revision, items })
  }
}
