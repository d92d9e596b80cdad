# partlist

A partly loaded list, for an app that shows a remote list far too long to download. Tell it which
positions are in view, and it returns the ranges to request. Pass in replies, failures and notices
of remote edits in whatever order they come, and it keeps each item at the right position. It does
no input or output, so it works with any transport.

Add it to a Stet program with `stet add PATH/TO/partlist local/partlist`.

```stet
import local/partlist { Edit, Options, PartList, Reply, Span }

fn main() {
  // The server is at revision 7, and hasn't said how long the list is.
  var list = PartList<Text>.new(7, none, Options { page_size: 50, budget: 1000 })
  requests = list.view([Span(0, 3)])

  // While the request is on its way, the second item is deleted.
  list.notify(8, [Edit { at: 1, deleted: 1 }])

  for request in requests {
    reply = Reply<Text> { revision: 7, items: ["ant", "bee", "cat"], is_last: true }
    list.receive(request.id, reply)
  }

  // Ask again after passing anything in, since it may have left a hole in view.
  for request in list.view([Span(0, 3)]) { Console.print("fetch {request.span}") }

  // This prints ant, cat and (end).
  for position in 0..3 {
    match list.get(position) {
      :item(name) => Console.print(name)
      :pending | :missing => Console.print("...")
      :failed => Console.print("(failed)")
      :past_end => Console.print("(end)")
    }
  }
}
```

demo/main.stet is a longer example, with a pretend server.

| Call | What it does |
|-|-|
| `PartList<T>.new(revision, known_length, options)` | Makes a list with nothing loaded. The last two can be left out. |
| `view(ranges)` | Says what's in view, and returns the requests to send. Each has an `id`, a `span` and a `revision`. |
| `get(position)` | Returns `:item(x)`, `:pending`, `:failed`, `:missing` or `:past_end`. |
| `receive(id, reply)` | Ends a request with its reply. It fails with `BadReply` if the reply is too old or contradicts the length, and the request has then failed. |
| `report_failure(id)` | Ends a request that failed or timed out. |
| `retry()` | Lets `view` request the failed positions again. |
| `notify(revision, edits)` | Passes in the edits that made a revision. It fails with `BadNotice` if one is past the end. |
| `awaited_revision()` | Returns the revision whose notice is overdue, if any. |
| `reset(revision, known_length)` | Starts over, as after a lost notice. |
| `length()`, `min_length()`, `revision()`, `loaded_count()` | Say what's known. |

| Option | Default | Meaning |
|-|-|-|
| `page_size` | 100 | The most positions in one request. |
| `max_hole` | 10 | Two ranges in view share a request if at most this many positions, all missing, lie between them. |
| `budget` | 10,000 | The most items to keep, unless more than that are in view. |
| `max_reply_lag` | 1,000 | A reply up to this many revisions older than its request, as from a replica, is never too old, unless it's from before the revision given to `new` or the last `reset`. The edits before that aren't known. |

## What your app has to do
- **End every request,** with `receive` or, after a timeout, `report_failure`. Until then its
  positions are pending, and all the edits since it was made are kept.
- **Pass in a notice for each revision.** Revisions go up by one. A notice has any number of edits,
  and an item that changed in place is one deleted and one inserted. A notice or a reply that comes
  early is held. If `awaited_revision()` stays the same for long, fetch that notice or `reset`.
- **Give each reply the revision that the server read it at.** Its items start at the request's
  `span.start`, as of that revision. A short reply isn't taken for the end of the list, unless it's
  empty or says so with `is_last` or `length`.
- **Keep the view to what you want loaded.** All of it is requested at once, a page to a request. To
  load ahead, widen it. Edits don't move it.

Positions, lengths and revisions are `Size`s, from 0 to 2^56. Check a number from outside with
`Size.of` first.

## What's proved
The proofs are checked for the item types that this package's own code uses.
- No position is requested while it's loaded, pending, failed or known to be past the end, or twice
  in one call. All that's in view and missing is requested, in requests of at most a page, and is
  then pending.
- Short of the known end, `get` returns the item that's stored at a position, and says "missing"
  just where `view` could request it.
- The step that applies a notice moves each loaded, pending and failed position with its item.
  Deleted ones are gone, and inserted ones have no item and aren't pending or failed.
- When a reply is applied, its items are shifted through the edits recorded since its revision.
  Deleted ones are stored nowhere, and no other position gains or changes an item.
- When a reply that isn't early is received, or a failure is reported, the positions that its
  request has moved to stop being pending, and no others do.
- After every call, the list is within its budget or holds only what's in the last view that wasn't
  empty. The step that drops items acts only over budget, takes nothing in that view, and takes
  nothing that's nearer to it than something that it keeps.

The rest is only tested, by examples and against a model that tracks items and not positions, over
a network that delays, reorders and repeats messages. That includes joining across holes, keeping
track of the open requests, when each notice and early reply is applied, which of them are refused,
marking failures, learning the length, and dropping no more than is needed. Some indexes and sums
are checked at run time.

## Speed
Costs depend on what's loaded and how scattered it is, and not on the list's length. With a million
items loaded from a list of a trillion, bench/main.stet measured 40 ns for a read, 8 µs to scroll
(a view, its reply and the dropping) and 25 µs for an edit. With those items scattered over 10,000
stretches, a view took 80 µs, and a jump with its reply took 1 ms.
