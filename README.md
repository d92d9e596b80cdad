# partlist

This package is for an app that shows a remote list far too long to download, and keeps only a part
of it. You tell it which positions are in view, and it returns the ranges to request. You pass in
replies, failures and news of remote edits in whatever order they come, and it keeps each item at
the right position. It does no input or output, so it works with any transport.

## A first program
Add the package to a Stet program with `stet add PATH/TO/partlist local/partlist`. This program asks
for three rows, and one of them is deleted on the server before the reply arrives.

```stet
import local/partlist { Edit, Options, PartList, Reply, Span }

fn main() {
  // The server is at revision 7, and hasn't said how long the list is.
  var list = PartList<Text>.new(7, none, Options { page_size: 50, budget: 1000 })
  requests = list.view([Span(0, 3)])

  // While the request is on its way, the second item is deleted.
  list.notify(8, [Edit { at: 1, deleted: 1 }])

  for request in requests {
    reply = Reply<Text> { revision: 7, items: ["ant", "bee", "cat"], is_last: true }
    list.receive(request.id, reply)
  }

  // Ask again after passing anything in, since it may have left a hole in view.
  for request in list.view([Span(0, 3)]) { Console.print("fetch {request.span}") }

  // This prints ant, cat and (end).
  for position in 0..3 {
    match list.get(position) {
      :item(name) => Console.print(name)
      :pending | :missing => Console.print("...")
      :failed => Console.print("(failed)")
      :past_end => Console.print("(end)")
    }
  }
}
```

demo/main.stet is a longer example, with a pretend server.

## The words used here
- A **position** is an item's place in the list, counted from 0. A `Span` is a range of positions,
  which leaves out its end.
- The **view** is the ranges that are on screen.
- A **request** asks the server for one span, of at most a **page** of positions. It's **open**
  until you end it. Its positions are **pending** meanwhile. One that isn't loaded, pending, failed
  or known to be past the end is **missing**.
- A **revision** is a version of the server's list. A **notice** gives the edits that made one
  revision from the one before.
- Items are **supplied** if you pass them in without a request.
- A reply or supplied items are **early** if their revision is ahead of the list's, and a notice is
  early if one before it hasn't been applied yet. What's early is **held**, which means that the
  list sets it aside until the notices before it have come.
- The **budget** is the most items that the list keeps. Those farthest from view are dropped first.
- The **margin** is how far from the view the list loads ahead. It's 0 unless you set `look_ahead`.

## What every app has to do
In each frame, first pass in whatever has arrived, with `notify`, `supply`, `receive` and
`report_failure`. Then call `view`, send the requests that it returns, and draw the rows with `get`.
Call `view` even if nothing has scrolled, since what you passed in may have left a row missing.

- **End every request,** with `receive`, `cancel` or, after a timeout, `report_failure`. Until then
  its positions are pending, and all the edits since it was made are kept. If `receive` returns
  `:held`, the request is still open, so keep its timeout running. `report_failure` and `cancel` do
  nothing to a request that has ended meanwhile. Failed positions aren't requested again until you
  call `retry`.
- **Pass in a notice for each revision.** Revisions go up by one. A notice has any number of edits,
  and an item that changed in place is one deleted and one inserted. A repeat is ignored, if it
  lists equal edits in the same order.
- **Give each reply the revision that the server read it at.** Its items start at the request's
  `span.start`, as of that revision. It may have more items than were asked for, and they replace
  any already there.
- **Say where the list ends, if you know.** A short reply isn't taken for the end of the list,
  unless it's empty or says so with `is_last` or `length`. What it leaves unfilled is missing again.
  But if it's older than its request, the unfilled positions before the last one that it fills fail,
  and all do if it fills none of them, since asking again would bring the same answer.
- **Keep the view to what's on screen.** All of it is requested at once, a page to a request, unless
  `max_open` holds some back. To load ahead, set `look_ahead`. Edits don't move the view.
- **Check a number from outside with `Size.of`.** Positions, lengths and revisions are `Size`s, from
  0 to 2^56.

### When to reset
`reset` starts the list over, at a revision that you give it. There are three times to call it.
- **A notice is lost.** If `awaited_revision()` stays the same for long, fetch that notice or
  `reset`.
- **`notify` fails with `:conflict`.** Two notices for one revision differ, as when a stale one
  arrives after the server has started over. The first stays, but the list can't know which is true,
  so it may be showing wrong items. A conflict is seen while the first notice is held, or is among
  the last `max_reply_lag` applied since `new` or the last `reset`. A notice for an older revision
  is ignored.
- **Calls keep failing with `:wrong_length` or `:past_end`.** The list believes what it's told of
  the length, so one wrong word on that lasts until `reset`. An empty reply that was sent by mistake
  is enough, and so are items that were supplied beyond the real end.

`reset` forgets held notices and held items. **So pass in again any notices that are later than its
revision.** Otherwise the list may show a deleted row, and `awaited_revision()` won't tell you until
another notice comes.

## Calls and options
| Call | What it does |
|-|-|
| `PartList<T>.new(revision, known_length, options)` | Makes a list with nothing loaded. The last two can be left out. |
| `view(ranges)` | Says what's in view, and returns the requests to send. Each has an `id`, a `span` and a `revision`. |
| `get(position)` | Returns `:item(x)`, `:pending`, `:failed`, `:missing` or `:past_end`. |
| `receive(id, reply)` | Ends a request with its reply, unless that came early and is `:held`. It fails with `BadReply` if the reply is too old or contradicts the length, and the request has then failed. |
| `supply(start, revision, items)` | Loads items that the app already has, unless they came early and are `:held`. It fails with `BadSupply`, and changes nothing, if they reach `:past_end` or are `:too_old`. |
| `report_failure(id)` | Ends a request that failed or timed out. |
| `unwanted()` | Returns the ids of the open requests that no longer matter, lowest first. It doesn't end them. |
| `cancel(id)` | Ends a request without failing it. Its pending positions are missing again, and its reply is discarded, whether it's held or comes later. |
| `retry()` | Lets `view` request the failed positions again. |
| `notify(revision, edits)` | Passes in the edits that made a revision. It fails with a `BadNotice`, whose `reason` is `:past_end` if an edit is past the end, or `:conflict` if the list has other edits for that `revision`. |
| `awaited_revision()` | Returns the revision whose notice is overdue, if any. |
| `reset(revision, known_length)` | Starts over with nothing loaded, open or held. Replies to earlier requests are ignored. |
| `length()`, `min_length()`, `revision()`, `loaded_count()` | Say what's known. |

| Option | Default | Meaning |
|-|-|-|
| `page_size` | 100 | The most positions in one request. |
| `max_hole` | 10 | Two ranges in view share a request if at most this many positions, all missing, lie between them. |
| `budget` | 10,000 | The most items to keep, unless more than that are in view. |
| `max_reply_lag` | 1,000 | A reply up to this many revisions older than its request, as from a replica, is never too old, unless it's from before the revision given to `new` or the last `reset`. The edits before that aren't known. The same goes for supplied items this much older than the list. It's also how many revisions back a conflicting notice is seen. |
| `look_ahead` | 0 | How far from the view to load ahead, if the budget has room. See [Loading ahead](#loading-ahead). |
| `max_open` | none | The most requests that may be open at once, from 1 up, or none for no limit. See [Limiting open requests](#limiting-open-requests). |

The next five sections are for the apps that need them.

## Loading ahead
Set `look_ahead` to load rows before they scroll into view. The margin is then `look_ahead`, cut
down until the view and all that's within that distance of it fit in the budget. Once a missing
position is within half the margin, `view` requests a page that begins there and leads away from the
view, as far as the margin's edge. Those requests come after the view's own, nearest first. Nothing
within the margin is dropped.

For scrolling to bring whole pages, and to leave no row blank, choose the options like this.
- **Make `look_ahead` at least twice `page_size`,** so that a page fits in the margin's outer half.
  So that no row is blank, also make it at least twice the rows that scroll by in one round trip.
- **Make `budget` at least the rows in view plus twice `look_ahead`,** for each range in view. With
  less, the margin shrinks, and so may the pages.
- **Don't make `max_open` too low.** At most that many pages arrive in one round trip, so a faster
  scroll leaves rows blank, whatever `look_ahead` is.

`Options { page_size: 100, look_ahead: 200, max_open: 4 }` makes 6 requests while 600 rows scroll
by. Without `max_open`, one call requests all of the margin's inner half, however large that is.

## Limiting open requests
With `max_open`, `view` makes only the first requests that there's room for, and the positions of
the others stay missing. `cancel` and `reset` free a request's place at once, so abort it in your
transport too.

The rows in view take turns, so a few that keep changing can't hold up the rest. When `view` leaves
out missing positions in view, the next call begins at the position whose turn was next, goes
upward, and then starts again from the lowest. No request for the view crosses that starting point,
and edits don't move it. After a call that leaves none out, or `reset`, the order is lowest first.

## Cancelling
A request is *unwanted* if none of its positions, wherever edits have moved them, both reads as
pending and is in view or within the margin. To cancel those, make these calls in each frame, in
this order, in place of a plain `view`. Keep one `Scroll` from frame to frame.

```stet
// What was in view in the last frame, and whether that has moved since the app last cancelled.
pub data Scroll { rows: List<Span> = [], has_moved: Bool = false }

pub fn frame(edit list: PartList<Text>, edit scroll: Scroll, rows: [Span], is_dragging: Bool) {
  // This comes first, since `unwanted` goes by the last view.
  for request in list.view(rows) { Console.print("fetch {request.id}: {request.span}") }

  // Cancel only if the view has moved, and only once a drag of the scroll bar has stopped.
  if rows != scroll.rows { scroll = Scroll { rows: copy rows, has_moved: true } }
  if is_dragging or not scroll.has_moved { return }
  scroll.has_moved = false

  for id in list.unwanted() {
    list.cancel(id)
    Console.print("abort {id}")
  }

  // Cancelling may have made room under `max_open`.
  for request in list.view(rows) { Console.print("fetch {request.id}: {request.span}") }
}
```

**Don't cancel while the view stays still.** Edits can move a request out of view, which makes it
unwanted, though its reply may be read after them and fill the view. With 30 rows inserted at the
top every 10 frames, and replies 12 frames late, cancelling in each frame keeps the screen blank.
With the calls above, it's full in over 2,800 of 3,600 frames.

**Don't cancel during a drag.** Each cancel makes room for a request that the next frame leaves
behind too. So pass `is_dragging` while the scroll bar is moving, and let `max_open` hold the
requests back. A drag of 120 frames, with `look_ahead` 200, `max_open` 4 and replies 12 frames late,
makes 362 requests if each frame cancels. Cancelling only once it has stopped makes 43, with as many
blank frames.

## Items that you already have
`supply` loads items without a request, such as the first rows that a screen opens with, or a
message that the server pushes along with its notice. Give it the revision that the server sent them
with, and their first position as of that revision.

```stet
pub fn on_push(edit list: PartList<Text>, revision: Size, position: Size, take message: Text) {
  // The notice makes room for the message, and `supply` fills it.
  outcome = list.notify(revision, [Edit { at: position, inserted: 1 }])

  // An ignored notice is a repeat or is stale, and a stale message would replace a true row.
  if outcome == :ignored { return }

  // If this fails, nothing is lost, since `view` requests what's missing.
  _ = list.supply(position, revision, [message]) catch problem { Log.line("{problem}") }
}
```

- Call it at any time, even before the first view, and with any number of items. They replace those
  already there, and show that the list reaches that far, but never that it ends there.
- It never opens, ends or fails a request. One for the same positions may now be unwanted. If you
  leave it open, its reply replaces the items.
- Items from an earlier revision are shifted, as a late reply's are. Those from a later one are held
  until its notice is applied, so pushes may come in any order. If held items then turn out to be
  past the end, or that notice is refused as `:past_end`, they're discarded. If a push's notice
  releases more than `max_reply_lag` others, its own message may be `:too_old` by then, and `view`
  requests it.
- They count toward the budget, so those far from view may be dropped at once, though `supply`
  returns `:applied`. Before the first view, the budget keeps the lowest positions.
- **On a jump, call `view` before you supply the new rows.** Otherwise they're far from the last
  view, and a full budget drops them. That `view` requests them too, and you can cancel its requests
  once they're unwanted.

## A list that keeps changing
**If edits keep moving a missing row, it may never load.** A server that reads at its latest
revision answers for whichever row has moved to the requested position by then. The missing row is
next to that one, and a loaded position is never requested, so the next request is just as narrow.
With a row inserted at the top five times a second and a round trip of 200 ms, only 52% of the rows
in view are shown, and 299 new rows take 4,276 requests. Deletions above the view do the same.

There are two ways round this. With either, at least 95% are shown, with at most 310 requests.
- **Have the server read at the request's `revision`,** if it can.
- **Or fetch ten more rows on each side, and pass those in too,** as below. That's enough if edits
  move a row by at most ten positions in one round trip. Have the server give `is_last` or `length`
  too, or a request that begins just past the end fails.

```stet
// Returns the rows to fetch for a request's span.
pub fn widened(span: Span) -> Span { Span(max(span.start - 10, 0), span.end + 10) }

// Passes in the server's reply for `widened(span)`.
pub fn on_wide_reply(edit list: PartList<Text>, id: Int, span: Span, reply: Reply<Text>) {
  start = widened(span).start
  above = copy reply.items.first_items(span.start - start)
  items = copy reply.items[above.size..]

  // If the server merely stopped short, a reply with no items would be taken for the list's end.
  if items.is_empty() and not above.is_empty() and not reply.is_last and reply.length is none {
    list.report_failure(id)
    return
  }

  // A reply may have more items than were asked for, so only the rows above need `supply`. An
  // ignored reply may be from before a `reset`, so its rows can't be trusted.
  if list.receive(id, Reply { ..reply, items }) == :ignored { return }
  _ = list.supply(start, reply.revision, above) catch problem { Log.line("{problem}") }
}
```

## What's proved and what's only tested
These are proved of each call, for every state that a list can be in, and whatever a server sends.
[The last section](#the-proved-rules-in-full) has the exact rules.
- No position is requested while it's loaded or pending. All that's in view and missing is
  requested, unless `max_open` requests are open.
- Loaded, pending and failed positions follow each edit. Late items are shifted through the edits
  made since their revision, and deleted ones are stored nowhere.
- What comes early is held, and is dealt with once the notices reach its revision.
- Items are dropped only when the list is over budget, and farthest from view first. Nothing in view
  or within the margin is dropped.
- No index, sum or lookup in the package can panic.

It's only tested that a long run of calls shows the server's own item at each position, and that the
requests for a view that stays still come to an end. The advice and the examples above are only
tested too, and speed is only measured.

### Where the proofs stop
- They're checked for the item types that this package's own code uses, and assume the claims of
  Stet's libraries, and that memory doesn't run out. Your own release proves a few of them again for
  each of your item types, which takes about a minute the first time.
- Each is about one call. That a long run of calls shows the server's own item at each position is
  only tested. The list takes the server's word for its items, edits and revisions, so it stores
  items that are supplied after their notice was refused or ignored. That `on_push` supplies none of
  those is only tested.
- That a list has no view after `new` or `reset` is only tested. Until its first view, the budget's
  rules rest on that.
- That the requests for a view that stays still come to an end, over many calls and even from a
  replica that stays behind, is only tested. So is the advice on `look_ahead` and `max_open`, on
  when to reset or cancel, and on a list that keeps changing.
- They don't say how far beyond `max_reply_lag` a reply or supplied items are still accepted, or
  that old edits are ever forgotten. Both are only tested.
- Speed is only measured. The cost of dropping items, and that `view` does no work for the pages
  that `max_open` leaves out, are only tested. It's proved that items are stored in chunks of at
  most 256, and that no two that touch would fit in one, whatever replies and edits came before.
- Your own arguments are checked at run time, unless your program proves them: a number that isn't a
  `Size`, a `page_size` or `max_open` of 0, or a `Span` that ends before it starts will panic.

### What's tested
- Each file in parts/ has examples of its rules in the tests beside it. Those also generate lagging
  replicas, and held replies that contradict each other.
- tests/model.tests compares every call's outcome and every position with a model that tracks items
  and not positions. Its network delays, reorders and repeats messages. Its runs include loading
  ahead, `max_open`, cancelling, resets, replies on both sides of `max_reply_lag`, bad replies, bad
  and conflicting notices, and items that are supplied early, late or past the end.
- tests/turns.tests checks over long runs that nothing is requested twice while a row waits in view.
- tests/extremes.tests tries numbers near 0 and near 2^56.
- tests/readme.tests has the examples above, after the first, word for word, and sends them stale
  pushes and short replies. With those, tests/frames.tests scrolls and drags over many frames, and
  tests/live.tests watches a server that keeps editing.
- test/speed.sh times a built program whose budget is full.
- slow/user_release.sh adds the package to a new program. It releases and runs the examples above,
  one that makes every call, and one whose own claims rest on the package's. It takes over a minute,
  so `stet test --scripts` leaves it out. Run it with `sh` from this folder after any change to
  proved code, since a user's release can lose a proof that the package's own still finds.

## Speed
Costs depend on what's loaded and how scattered it is, and not on the list's length. With a million
items loaded from a list of a trillion, bench/main.stet measured 40 ns for a read, 9 µs to scroll
(a view, its reply and the dropping) and 10 µs for an edit. With those items scattered over 10,000
stretches, an edit took 40 µs, and a view 100 µs, as did a jump with its reply.

A frame that loads ahead took about 1 µs, and 8 µs when the budget limited its margin. With
`max_open`, a view of a trillion positions costs no more than a small one, though it still passes
over its ranges and the holes between stretches: 25,000 holes in the margin took 2 ms. `unwanted`
shifts each open request through the edits made since, so 100 requests that were each 1,000 edits
old took 2 ms.

Supplying a million items took 13 ms, and a pushed message with its notice 8 µs. Pushes to scattered
positions each add a stretch. With the default budget full of those, a push took 60 µs, however many
had come before. The replies to a view of 5,000 separate rows took 0.15 s in all.

Two calls can take many seconds, since each edit passes over all the stretches, and nothing is
dropped until the end of the call.
- **A notice that releases many held pushes.** 100,000 took 30 ms if each was at the end of the
  list, but 30 s at scattered positions. So don't wait long for a lost notice on such a list.
- **A notice with many edits.** Each costs as much as one alone, and one that inserts among loaded
  items adds a stretch. Changing every other row in place took under 0.1 s in a list of 10,000 that
  were all loaded, and 4 s in one of 100,000. With 0..10,000 loaded of a million, it took 9 s. For a
  change of that size, send one edit that covers it all, or `reset`.

## The proved rules in full
Each of these is about one call, and whatever is stored may be dropped by the budget in that call.
[Where the proofs stop](#where-the-proofs-stop) has their limits.

### What `view` requests
- No position is requested while it's loaded, pending, failed or known to be past the end, or twice
  in one call. No request is longer than a page, and an empty view makes none.
- All that's in view and missing is requested, unless `max_open` requests are then open. No more
  than that are ever open.
- A request for the view starts and ends in it, and leaves it only to cross a hole of at most
  `max_hole`. It does cross such a hole, if that's all missing, the page has room and it wouldn't
  cross the starting point, which is described next.

### Taking turns
- The view's requests go upward from the first position that the last `view` left out, and then from
  the lowest, and none crosses that position. If none was left out, or after `reset`, they go lowest
  first. No other call moves that starting point.
- While a position stays in view and missing, whatever is requested goes behind it in that order and
  stays there, and nothing behind it is requested. So no other position is requested twice.

### Requests that load ahead
- A request that loads ahead is all out of view and within the margin. It comes after those for the
  view, and only if nothing in view is left missing.
- Loading ahead goes on until nothing within half the margin, rounded up, is missing, or `max_open`
  requests are open. Each request leads away from the view, from the nearest missing position, or
  the higher on a tie. It stops only at a page, the margin's edge or a position that isn't missing.

### Open requests
- `unwanted` returns just the open requests that have no position reading as pending in view or
  within the margin, lowest first. So it has none that `view` has just returned.
- A position reads as pending just while an open request is for it, wherever edits have moved it,
  unless it has an item or is past the end. No two open requests are for the same position, and
  `view` opens each request that it returns under a new id.
- A request ends only by its own reply, failure or `cancel`, or by `reset`. Its positions then stop
  being pending, and no others do. If it failed, those without an item are marked failed. `cancel`
  marks none, changes no item, and discards the request's held reply.

### Reading
- `get` returns the item that's stored at a position, or else says rightly why there's none. No item
  is hidden past the end.

### Replies
- A reply is ignored just if its request has ended, and held just if it's early. Otherwise it's
  applied, unless it's too old or contradicts the length, and then it stores nothing.
- After every call, a reply is still held only if its revision is ahead of the list's.
- A reply within `max_reply_lag` of its request is never too old, unless it's from before the
  revision given to `new` or the last `reset`, and then it always is. A reply that's true of the
  real list is never refused for its length, so long as what the list was told before is true too.
- A reply's items are shifted through the edits made since its revision. Deleted ones are stored
  nowhere, and no other position gains or changes an item.
- An applied reply fails positions only if it's older than its request. Of the request's positions
  that still have no item, it then fails those before the last one that it filled, or all if it
  filled none. So the first of the request's positions that's left isn't missing again, unless it's
  out of view and the budget dropped its item.

### Supplied items
- `supply` never opens, ends or fails a request. A call that fails or has no items changes nothing.
- Items are held just if they're early. Otherwise they're stored, unless they're too old or reach
  past the end. Those within `max_reply_lag` of the list's revision are never too old, unless
  they're from before the revision given to `new` or the last `reset`, and then they always are.
- They're shifted as a reply's are, and replace any already there. Their positions stop being
  failed, and no other position gains or changes an item. The list learns that it reaches that far,
  and nothing of where it ends.
- Held items are stored just after their revision's notice is applied, in the order that they were
  supplied, and are held no longer than that. If any of one call's items are then past the end, all
  of that call's are discarded.
- When a notice is refused as `:past_end`, the items held for its revision are discarded without
  being stored, so they're never shown. Those held for later revisions stay.

### Notices
- A notice is a `:conflict` just if its edits differ from those passed in for its revision, and that
  notice is held or is among the last `max_reply_lag` applied since `new` or the last `reset`. Any
  other for a revision that's held or already reached is ignored. Neither changes anything.
- A new notice is held just if it's early. When its turn comes, it's refused as `:past_end` if its
  edits don't fit a known length, and none of them is applied. It's never refused if they fit the
  real list, so long as what the list was told before is true.
- `notify` applies its notice and then the held ones, in order, until one is absent or refused. If a
  held one is refused, the call fails with that one's `revision`, and those before it stay applied.
- Each loaded, pending and failed position moves with its item, and a known length follows too.
  Deleted positions are gone. Inserted ones aren't pending or failed, and have no item unless a held
  reply or held items bring one.
- `notify` then ends just the requests whose held replies are no longer early, by revision and then
  by request id. Each reply is shifted and stored, and replaces the items of those before it. But
  one that contradicts the length known by its turn fails its request instead.

### The budget
- After every call, the list is within its budget or holds only what's in the last view that wasn't
  empty. The budget drops nothing in that view, and `view` changes no item.
- `view`, `receive`, `supply` and `notify` drop items only when over budget, and farthest first. An
  item goes only if it wouldn't fit along with all those that are at least as near the view. While
  the list has no view, they keep as many of the lowest positions as the budget allows.
- The margin is the greatest distance, up to `look_ahead`, that the budget has room for, or else 0.
  Those calls drop nothing within it.

### Crashes and hangs
- No index, sum or lookup in the package can panic. The one panic left is for running out of ids,
  after 2^63 requests. `view`, `receive`, `supply`, `report_failure`, `unwanted`, `cancel` and
  `notify` always finish.
