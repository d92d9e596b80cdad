# Notes

## Open questions about the spec
- **What is a "small hole"?** Joining across a few loaded positions would break the rule that a
  loaded position is never requested. So a hole here is a run of missing positions that are out of
  view, between two ranges that are in view. That's why a view may be several ranges.
- **Is a stretch dropped whole?** While someone scrolls, all that's loaded is one stretch, and it
  includes the view. So a stretch is trimmed from its far end, only as far as the budget needs.
- **What if the view alone is over budget?** What's in view is kept, since dropping it would have it
  requested again without end.
- **How are revisions numbered?** They're taken to go up by one, each with one notice. Otherwise a
  notice that was overtaken or lost couldn't be told from a gap in the numbers.

## Rules that must always hold
1. No position is requested while it's loaded or already pending.
2. Whatever is in view and missing gets requested, and no request is longer than a page.
3. A position never shows the wrong item. Loaded and pending positions follow each remote edit.
4. A late reply is shifted through the edits made since its revision, and never fills a deleted
   position.
5. When over budget, what's farthest from view is dropped first, and nothing in view is dropped.
6. No position stays pending once its request has been answered or has failed.
