# Reviews

## 2027-01-07, at f1a4b3a
One bug, which is about speed. I found no wrong answer or panic while the server told the truth.

### What I tried
All of it was from programs of my own that add the package as a user would.
- 60,000 random runs against a server whose list was known at every revision, with replies, notices
  and supplied items that were late, early or repeated, and with lagging replicas, short and long
  replies, failures, cancels, resets and random options. After each step, every item and the length
  were right, the budget held, and only missing positions were requested. Each run came to rest with
  its view filled.
- A release with seven item types, among them `Int?`, `F64`, a tuple and a record with no fields.
- `supply` at position and revision 2^56, over a pending request, and in each gap listed below.
- The time for 100,000 pushes, changing only where they land and whether they're held.

### Bug: pushes to scattered positions take minutes
**Input.** A list of length 10,000,000 with default options, with 0..50 viewed and loaded. Then
100,000 pushes in order, as README.md's `on_push` makes them, each at a random position. A list
that's sorted by name gets this while the server imports rows.

```stet
var rng = random.new(1)
for revision in 1..=100_000 {
  position = rng.below(10_000_000)
  list.notify(revision, [Edit { at: position, inserted: 1 }])
  list.supply(position, revision, [position])
}
```

**Right answer.** Seconds at most. The list keeps only 10,000 items, README.md gives 8 µs for a
push, and the same pushes take 0.3 s if they're all at the top or all at the end. The notices alone
take 12 ms.

**What it did.** It took 222 s, in a program from `stet build`. The first 10,000 pushes took 0.35 s,
and each one after that over 2 ms, so eight of them use up a frame. README.md does give 2 ms for a
jump among 10,000 stretches, but that's with a million items loaded, and once for a jump.
- A shorter list is slow too: 20,000 pushes took 20 s at length 100,000, and 12 s at length 20,000.
- If notice 1 is late, so that the other pushes are held, the one `notify` that releases them takes
  38 s (4.3 s for 40,000, and 1 s for 20,000). README.md gives 40 ms for 100,000. With all of them
  at the top, I measured 87 ms.

### For the owner to decide
Each of these follows the rules as they're written, and I saw each happen. Lists start at revision
0. An edit is (at, deleted, inserted).
1. **Items are stored even though their notice was refused or ignored,** so a stale push can show a
   wrong row. Should held items go when their notice does, and should `on_push` supply nothing after
   an `:ignored` notice?
   - With a b c loaded and length 3, pass in notice 2 [(0,0,1), (9,1,0)], and supply x at 0, at
     revision 2. An empty notice 1 then fails, since notice 2 is `:past_end`. After the true notice
     2 [(3,0,1)], position 0 reads x and not a.
   - After `reset(7, 3)` and supplying a b c, `on_push(7, 1, x)` from before the server started over
     leaves a x c, with no failure.
2. **One wrong word on the length lasts until `reset`,** and README.md advises `reset` only for a
   conflict or a lost notice. Should it for `:wrong_length` and `:past_end` too?
   - With the length unknown and really 5, supply x at 20. The true reply to view 0..10, five items
     with `is_last`, fails with `:wrong_length`, and does so again after `retry`.
   - An empty reply to view 0..3, sent by mistake, makes the length 0. Nothing is requested again,
     and `supply` at 0 fails with `:past_end`.
3. **`supply` returns `:applied` for items that it drops at once.** With 0..10,000 loaded and 0..50
   in view, supply 50 rows at 500,000, and then view them. All 50 are requested and blank, which is
   what `supply` was added to avoid, and a list that has been scrolled for long is always this full.
   Likewise, five rows supplied before any view with a budget of 3 lose the last two (NOTES.md's
   second question). Should README.md say to call `view` first when jumping?
4. **Held items that are past the end vanish in silence** (NOTES.md's first question). At length 3,
   supplying a b at 2, at revision 1, returns `:held`. After an empty notice 1, neither is loaded.
   This only costs a request.
5. **A push can lose its own message,** which also only costs a request. With `max_reply_lag` 0,
   push 2 and then push 1 leave the first message `:too_old`. And if push 1's notice releases a held
   one that's `:past_end`, `on_push` fails before it supplies, though notice 1 was applied.

## 2027-01-07, at c136ac8
No new bug. The one above is still open, since no code has changed. But on a list that's edited
during every round trip, rows in view can stay blank for as long as the edits go on (points 1 to 3).

### What I tried
The first review checked that answers are right, and timed pushes. So I looked at whether a busy
list's view gets filled, at the other calls' costs, and at other kinds of program.
- README.md's calls for each frame, for a minute at a time, against a truthful server that keeps
  inserting, deleting or changing rows. I changed the rate, the options and whether the app cancels.
- The advice on `look_ahead` and `budget`, with 432 mixes of page size, speed, direction, delay and
  rows in view. Without `max_open`, no row was blank and every page was whole.
- The time for bulk notices, views of up to 100,000 ranges, 36,000 failed requests, 10,000 held
  replies, a million notices in reverse, and a margin as large as the budget.
- Memory, which stayed flat over 100,000 frames of each of eight kinds, such as scrolling, jumping,
  pushing, cancelling held replies and resetting.
- A web page that uses the package, at positions up to 2^55, and a release under `must only panic
  explicitly`, with a list in a shared type and a list of lists. Both work, and so does `stet prove
  deps`. I couldn't try a real browser or a phone app's model.

### More on speed
- **The open bug may not be only about pushes.** With 10,000 items loaded far away, the replies to a
  view of 5,000 separate rows took 19 s, and those to 1,000 took 0.8 s. Few apps have such a view,
  but whoever fixes the bug should time `receive` too.
- **README.md's "under 0.1 s with 10,000 loaded"** is for a short list. With 0..10,000 loaded of a
  million, a notice that changes every other row took 5.4 s, or 0.06 s with its edits highest first.

### For the owner to decide
Each of these follows the rules as they're written, and I saw each happen. Points 1 to 4 use
README.md's calls for each frame, at 60 frames a second, with 30 rows in view and a round trip of
200 ms. Options are the defaults, and the server reads at its latest revision, unless stated.
1. **Cancelling can keep the whole screen blank.** A request is unwanted once edits have moved or
   replaced its rows, though its reply would be read after those edits, and would fill the view.
   Should README.md advise cancelling only when the view has moved?
   - View 0..30, while the server inserts 30 rows at the top every 10 frames. No row was shown in
     any of 3,600 frames, and 360 of the 361 requests were cancelled. Without cancelling, the view
     was full in 2,870 frames.
   - It's the same if one edit replaces the first 100 rows every 10 frames, even with `look_ahead`
     200 and `max_open` 4.
2. **A missing row can be requested again and again, and never load.** An insertion above it during
   the round trip makes the reply bring its neighbor, so it's missing again. Loaded positions can't
   be requested, so the next request is just as narrow. Should a request be allowed to be wider
   then, or should README.md say that the server had best read at the request's `revision`?
   - View 0..30, while the server inserts a row at the top five times a second, evenly, and the app
     doesn't `supply` it. About half the rows were blank, some for all their 6 s on screen, and the
     300 new rows took 4,277 requests. `look_ahead` 200 with `max_open` 4 left as many blank. With
     a server that reads at the request's revision, 96% were shown, with 301 requests.
   - With ten a second at random times, 83% were shown and a row waited up to 3.4 s. Read at the
     request's revision, that's 93% and 0.2 s.
   - With the five a second, and a view at 2,000 that the app moves along with its rows, one row
     stayed blank for the whole minute, over 300 requests. `look_ahead` 200 cures that one.
3. **With `max_open`, a few busy rows can keep the rest of the view from being requested,** since
   the lowest go first. Take `look_ahead` 200 and `max_open` 4, with 0..10 pinned in view as well,
   where rows 0, 2, 4 and 6 change in place ten times a second. After a jump to 3000..3030, row 3000
   hadn't loaded 59 s later. With three such rows, or no `max_open`, it took one round trip. Should
   the rows that have waited longest go first?
4. **The advice for having no blank rows leaves out `max_open`.** At 37 rows a frame, with
   `look_ahead` 888 as advised and `max_open` 4, 467 of 499 frames had blank rows, and none did
   without `max_open`. Should it add that `max_open` pages have to cover a round trip's scrolling?
5. **`reset` after a lost notice can lose a later one in silence.** Notice 1 is lost, and 2 is held.
   The app asks for the server's revision, which is 2, and meanwhile notice 3 deletes the first row.
   `reset(2, 3)` forgets notice 3. If the server reads at the request's revision, the deleted row is
   then shown, and `awaited_revision()` is none until another notice comes. NOTES.md says that held
   notices are forgotten, but README.md doesn't. Should it say to pass the later ones in again?
