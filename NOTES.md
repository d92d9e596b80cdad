# Notes

## Open questions about the spec
- **Should a held reply also go when its revision's notice is refused as `:past_end`?** The ticket
  says that of held items, which I took to mean supplied ones. A held reply stays, since it answers
  the list's own request and didn't come with the notice. It's applied after the true notice.

## Rules that must always hold
1. No position is requested while it's loaded or already pending.
2. Whatever is in view and missing gets requested, unless `max_open` requests are open, and no
   request is longer than a page.
3. A position never shows the wrong item. Loaded and pending positions follow each remote edit.
4. A late reply is shifted through the edits made since its revision, and never fills a deleted
   position. The same goes for supplied items.
5. When over budget, what's farthest from view is dropped first, and nothing in view is dropped.
6. No position stays pending once its request has been answered, has failed or is cancelled, except
   while the reply's revision is ahead of the list's.
7. A notice that differs from the held or recent one for its revision is always reported and changes
   nothing. A true repeat is never reported.
8. Once a lagging reply is applied, its request's first remaining position has an item, has failed
   or is past the end, unless the budget dropped it. So a replica that stays behind never causes
   endless requests.
9. Which released reply wins depends only on revisions and request ids.
10. Nothing within the margin is dropped, so the requests for a view that stays still come to an
    end, whatever the budget.
11. No more than `max_open` requests are ever open, and nothing is requested ahead while a position
    in view is left missing.
12. A request that `view` has just returned is never unwanted, and neither is one for a position in
    view that reads as pending.
13. Supplying never opens, ends or fails a request.
14. A call to `supply` that fails changes nothing.
15. While a position stays in view and missing, no other position is requested twice.
16. Items that are held when their revision's notice is refused as `:past_end` are never shown.

## Other rules that a user would notice
The owner has decided these:
- **Small holes.** A hole is a run of missing positions that are out of view, between two ranges
  that are in view. That's why a view may be several ranges.
- **Trimming.** A stretch isn't dropped whole. It's trimmed from its far end, only as far as the
  budget needs.
- **A view that's over budget** is kept, since dropping it would have it requested without end.
- **Revisions** go up by one, each with one notice.
- **No limit on what's held, or on one view.** While a notice is lost, every later notice and early
  reply is kept outside the budget, until the app times out or resets. Without `max_open`, a view of
  a million positions in a list of unknown length returns 10,000 requests.
- **Two notices for one revision** are compared if the first is held, or is among the last
  `max_reply_lag` applied since `new` or the last `reset`. They're the same only if they list equal
  edits in the same order. If they differ, `notify` fails with `:conflict` and the first stays. A
  notice for an older revision is ignored, whatever requests are open.
- **A reply that's older than its request** is shifted to the current revision, as the request is.
  If it has an item for any of the request's positions, the unfilled ones after the last such
  position become missing, and the other unfilled ones fail. If it has none, all unfilled ones fail.
- **Held replies that one `notify` releases** are settled by revision, oldest first, and then by
  request id, lowest first. A later one's items replace an earlier one's, and one that contradicts
  the length known by then fails its request. Replies that aren't held are applied as they come.
- **The margin** is the greatest distance, up to `look_ahead`, at which the last view that wasn't
  empty and every position within that distance of it would fit in the budget, or 0 if there's none.
  A position next to the view is at distance 1, and those known to be past the end take no room.
- **Loading ahead** comes after the requests for the view. A position is due if it's missing, out of
  view, and no farther than half the margin, rounded up. The nearest due position goes first, and
  the higher on a tie. Its request leads away from the nearest position in view, and stops at a
  page, at a position that isn't missing, or where it would leave the margin.
- **With `max_open`,** `view` makes only the first of its requests, as many as there's room for, and
  its work doesn't grow with the others. A later `view` plans afresh, but begins at the position
  whose turn was next, as README.md says. A request whose reply is held is still open.
- **A request is unwanted** if none of its positions, wherever edits have moved them, both reads as
  pending and is in view or within the margin. It stays open until the app ends it.
- **`cancel`** ends any open request without failing it. Its pending positions become missing, its
  held reply is discarded, and a later reply is ignored.
- **Distance** is measured from all of the view, even a part that's past the end. So a view that's
  just past the end still loads the last items ahead.
- **With `max_open`, `view` still passes over** all its ranges and the holes between loaded
  stretches, as it does without. It does nothing for each page that it leaves out.
- **Supplied items** are loaded, at any time and however many. They replace any already there, and a
  position that had failed reads as its item. They show that the list reaches that far, but never
  that it ends there. `supply` fails if the list can't use them, and no items change nothing.
- **A request for supplied positions** stays open, and may now be unwanted. Its reply is still
  applied, and replaces them.
- **Items that are supplied early** are held, and discarded in silence if they prove past the end.
  Those held for a revision are also discarded when its notice is refused as `:past_end`.
- **Before the first view** that isn't empty, since `new` or `reset`, the budget keeps the lowest
  positions.

These are the package's own choices:
- Positions that are equally far from view are dropped together, so the list may end up a few items
  under its budget.
- An empty view requests nothing, and the budget goes on treating the last view that wasn't empty as
  what's in view.
- An empty view leaves nothing out, so the order is then lowest first. A view with no room for any
  request leaves out all that's missing, so the first of those positions has the next turn.
- A request starts and ends in view, unless it loads ahead, and is never joined across a failed
  position.
- A position that's loaded reads as its item, even while a request for it is open.
- A reply may have more items than were asked for. They're kept, and replace any already there.
- Positions that a reply leaves unfilled become missing, if it isn't older than its request.
- If a held reply turns out to be bad, its request fails, and the notice that released it doesn't.
- Another reply to the same request replaces one that's held. Rule 6 then goes by the new reply's
  revision, even if that's further ahead.
- A notice that's `:past_end` is discarded with none of its edits applied, so a right one for that
  revision is then accepted. The app has to pass that in, even if `awaited_revision()` is none. A
  held notice isn't checked against the length until its turn, and until then the right one is a
  conflict.
- `reset` also forgets held notices and held items, since a server that has started over may reuse
  their numbers.
- Supplied items count toward the budget like any others, so those far from view may be dropped at
  once.
- Supplied items are `:too_old` once the edits since their revision aren't kept. Those of the last
  `max_reply_lag` revisions always are, back to the revision given to `new` or the last `reset`.
- Items that are supplied early are held outside the budget, and `awaited_revision()` counts them.
  They're stored just after their revision's notice is applied, in the order of the calls, and
  before any reply that the same `notify` releases. A call's items that are then past the end are
  all discarded, and the notice doesn't fail.
- A reply that says that the list ends before supplied items contradicts the length, and so fails
  its own request, as it would if another reply had brought them.
- Supplying no items is `:ignored`, whatever its position and revision.
