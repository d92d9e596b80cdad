# Reviews

## 2027-01-07, at f1a4b3a
One bug, which is about speed. I found no wrong answer or panic while the server told the truth.

### What I tried
All of it was from programs of my own that add the package as a user would.
- 60,000 random runs against a server whose list was known at every revision, with replies, notices
  and supplied items that were late, early or repeated, and with lagging replicas, short and long
  replies, failures, cancels, resets and random options. After each step, every item and the length
  were right, the budget held, and only missing positions were requested. Each run came to rest with
  its view filled.
- A release with seven item types, among them `Int?`, `F64`, a tuple and a record with no fields.
- `supply` at position and revision 2^56, over a pending request, and in each gap listed below.
- The time for 100,000 pushes, changing only where they land and whether they're held.

### Bug: pushes to scattered positions take minutes
**Input.** A list of length 10,000,000 with default options, with 0..50 viewed and loaded. Then
100,000 pushes in order, as README.md's `on_push` makes them, each at a random position. A list
that's sorted by name gets this while the server imports rows.

```stet
var rng = random.new(1)
for revision in 1..=100_000 {
  position = rng.below(10_000_000)
  list.notify(revision, [Edit { at: position, inserted: 1 }])
  list.supply(position, revision, [position])
}
```

**Right answer.** Seconds at most. The list keeps only 10,000 items, README.md gives 8 µs for a
push, and the same pushes take 0.3 s if they're all at the top or all at the end. The notices alone
take 12 ms.

**What it did.** It took 222 s, in a program from `stet build`. The first 10,000 pushes took 0.35 s,
and each one after that over 2 ms, so eight of them use up a frame. README.md does give 2 ms for a
jump among 10,000 stretches, but that's with a million items loaded, and once for a jump.
- A shorter list is slow too: 20,000 pushes took 20 s at length 100,000, and 12 s at length 20,000.
- If notice 1 is late, so that the other pushes are held, the one `notify` that releases them takes
  38 s (4.3 s for 40,000, and 1 s for 20,000). README.md gives 40 ms for 100,000. With all of them
  at the top, I measured 87 ms.

### For the owner to decide
Each of these follows the rules as they're written, and I saw each happen. Lists start at revision
0. An edit is (at, deleted, inserted).
1. **Items are stored even though their notice was refused or ignored,** so a stale push can show a
   wrong row. Should held items go when their notice does, and should `on_push` supply nothing after
   an `:ignored` notice?
   - With a b c loaded and length 3, pass in notice 2 [(0,0,1), (9,1,0)], and supply x at 0, at
     revision 2. An empty notice 1 then fails, since notice 2 is `:past_end`. After the true notice
     2 [(3,0,1)], position 0 reads x and not a.
   - After `reset(7, 3)` and supplying a b c, `on_push(7, 1, x)` from before the server started over
     leaves a x c, with no failure.
2. **One wrong word on the length lasts until `reset`,** and README.md advises `reset` only for a
   conflict or a lost notice. Should it for `:wrong_length` and `:past_end` too?
   - With the length unknown and really 5, supply x at 20. The true reply to view 0..10, five items
     with `is_last`, fails with `:wrong_length`, and does so again after `retry`.
   - An empty reply to view 0..3, sent by mistake, makes the length 0. Nothing is requested again,
     and `supply` at 0 fails with `:past_end`.
3. **`supply` returns `:applied` for items that it drops at once.** With 0..10,000 loaded and 0..50
   in view, supply 50 rows at 500,000, and then view them. All 50 are requested and blank, which is
   what `supply` was added to avoid, and a list that has been scrolled for long is always this full.
   Likewise, five rows supplied before any view with a budget of 3 lose the last two (NOTES.md's
   second question). Should README.md say to call `view` first when jumping?
4. **Held items that are past the end vanish in silence** (NOTES.md's first question). At length 3,
   supplying a b at 2, at revision 1, returns `:held`. After an empty notice 1, neither is loaded.
   This only costs a request.
5. **A push can lose its own message,** which also only costs a request. With `max_reply_lag` 0,
   push 2 and then push 1 leave the first message `:too_old`. And if push 1's notice releases a held
   one that's `:past_end`, `on_push` fails before it supplies, though notice 1 was applied.
