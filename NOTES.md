# Notes

## Open questions about the spec
- **What is a "small hole"?** Joining across a few loaded positions would break the rule that a
  loaded position is never requested. So a hole here is a run of missing positions that are out of
  view, between two ranges that are in view. That's why a view may be several ranges.
- **Is a stretch dropped whole?** While someone scrolls, all that's loaded is one stretch, and it
  includes the view. So a stretch is trimmed from its far end, only as far as the budget needs.
- **What if the view alone is over budget?** What's in view is kept, since dropping it would have it
  requested again without end.
- **How are revisions numbered?** They're taken to go up by one, each with one notice. Otherwise a
  notice that was overtaken or lost couldn't be told from a gap in the numbers.
- **What if two different notices have one revision?** The first is kept and the second is ignored,
  even while the first is only held. So a notice that was on its way when the server started over
  can take the place of the real one, and wrong items are then shown with no warning. `notify` could
  fail instead when a notice differs from the one that's held.
- **Which of two held replies wins, if they contradict each other?** Either may, and it can depend
  on an unrelated request having ended. They could be settled in order of revision instead. A server
  that sends a notice for every change never causes this.
- **Should a short reply that lags fail the rest of its request?** It does, even if no edit touched
  those positions. So a replica that's one revision behind and caps its pages below `page_size`
  shows failed rows until `retry`. Those after the reply's last item could become missing instead.
- **Should what's held, or one view, have a limit?** Neither has. While a notice is lost, every
  later notice and early reply is kept outside the budget, until the app times out or resets. A view
  of a million positions in a list of unknown length returns 10,000 requests.

## Rules that must always hold
1. No position is requested while it's loaded or already pending.
2. Whatever is in view and missing gets requested, and no request is longer than a page.
3. A position never shows the wrong item. Loaded and pending positions follow each remote edit.
4. A late reply is shifted through the edits made since its revision, and never fills a deleted
   position.
5. When over budget, what's farthest from view is dropped first, and nothing in view is dropped.
6. No position stays pending once its request's reply has been applied or the request has failed. A
   reply that's held hasn't been applied.

## Other rules that a user would notice
- Positions that are equally far from view are dropped together, so the list may end up a few items
  under its budget.
- An empty view requests nothing, and the budget goes on treating the last view that wasn't empty as
  what's in view.
- A request starts and ends in view, and is never joined across a failed position.
- A position that's loaded reads as its item, even while a request for it is open.
- A reply may have more items than were asked for. They're kept, and replace any already there.
- Positions that a reply leaves unfilled become missing. If the reply is older than its request they
  fail instead, since a source that lags would leave them unfilled each time.
- If a held reply turns out to be bad, its request fails, and the notice that released it doesn't.
- Another reply to the same request replaces one that's held.
- A bad notice changes nothing and is discarded, so a right one for that revision is then accepted.
  One that's held isn't checked until its turn, and until then another for its revision is ignored.
  After a `BadNotice` the app has to pass the right one in, even if `awaited_revision()` is none.
- `reset` also forgets held notices, since a server that has started over may reuse their numbers.
