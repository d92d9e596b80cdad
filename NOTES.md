# Notes

## Open questions about the spec
There are none.

## Rules that must always hold
1. No position is requested while it's loaded or already pending, and no request is longer than a
   page.
2. Whatever is in view and missing gets requested, unless `max_open` requests are open, and no more
   than that ever are. While a position stays in view and missing, nothing is requested ahead, and
   no other position is requested twice.
3. A position never shows the wrong item. Loaded and pending positions follow each remote edit. A
   late reply or late supplied items are shifted through the edits made since their revision, and
   never fill a deleted position. Items that are held when their revision's notice is refused as
   `:past_end` are never shown.
4. When over budget, what's farthest from view is dropped first. Nothing in view or within the
   margin is dropped.
5. The requests for a view that stays still come to an end, whatever the budget, and even from a
   replica that stays behind. Once a lagging reply is applied, its request's first remaining
   position has an item, has failed or is past the end, unless the budget dropped it.
6. No position stays pending once its request has been answered, has failed or is cancelled, except
   while the reply's revision is ahead of the list's.
7. A notice that differs from the held or recent one for its revision is always reported and changes
   nothing. A true repeat is never reported.
8. Which released reply wins depends only on revisions and request ids.
9. A request that `view` has just returned is never unwanted, and neither is one for a position in
   view that reads as pending.
10. Supplying never opens, ends or fails a request, and a call to `supply` that fails changes
    nothing.

## Other rules that a user would notice
The owner has decided these:
- **Distance** is measured from all of the last view that wasn't empty, even a part that's past the
  end. So a view that's just past the end still loads the last items ahead. A position next to the
  view is at distance 1, and those known to be past the end take no room in the margin.
- **A stretch isn't dropped whole.** It's trimmed from its far end, only as far as the budget needs.
- **What's held has no limit.** While a notice is lost, all that comes early is kept outside the
  budget, until the app ends its request or resets.
- **A held reply stays** when its revision's notice is refused as `:past_end`, since it answers the
  list's own request and didn't come with that notice. It's applied after the true notice.
- **Replies that aren't held** are applied as they come, even if the later one is older.

These are the package's own choices:
- Positions that are equally far from view are dropped together, so the list may end up a few items
  under its budget.
- An empty view leaves nothing out, so the order is then lowest first. A view with no room for any
  request leaves out all that's missing, so the first of those positions has the next turn.
- Another reply to the same request replaces one that's held. Rule 6 then goes by the new reply's
  revision, even if that's further ahead.
- If a held reply or held items turn out to be bad, the notice that released them doesn't fail.
- After a notice is refused as `:past_end`, a right one for that revision is accepted. The app has
  to pass that in, even if `awaited_revision()` is none. A held notice isn't checked against the
  length until its turn, and until then the right one is a conflict.
- Supplying no items is `:ignored`, whatever its position and revision.
