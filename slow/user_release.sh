#!/bin/sh
# Adds the package to a new program as README.md says, and releases and runs that program. A user's
# release proves parts of the package again, for their item types and the calls that they make, so
# only this shows that they can ship.
set -eu

package=$PWD
work=$(mktemp -d)
trap 'rm -rf "$work"' EXIT

stet new "$work/app" tool empty
cd "$work/app"
stet add "$package" local/partlist

sed -n '/^```stet$/,/^```$/p' "$package/README.md" | grep -v '^```' > src/main.stet
stet release
test "$(out/main)" = "$(printf 'ant\ncat\n(end)')"

# This makes every call, with items that can't be copied or compared and that hold their own type.
cat > src/main.stet <<'STET'
import local/partlist { Edit, Options, PartList, Reply, Span }

unique type Post { title: Text, score: F64, replies: List<Post> = [] }

fn main() {
  var list = PartList<Post>.new(0, 9, Options { page_size: 2, look_ahead: 2, max_open: 3 })
  list.reset(7)
  [first, second, ahead] = list.view([Span(0, 4)]) else panic("expected three requests")
  list.notify(8, [Edit { at: 0, inserted: 1 }])
  list.report_failure(second.id)
  list.retry()
  items: List<Post> = [Post { title: "hello", score: 1.5 }]
  list.receive(first.id, Reply { revision: 7, items, is_last: true })
  Console.print("{ahead.span} {list.unwanted()}")
  for id in list.unwanted() { list.cancel(id) }

  :item(post) = list.get(1) else panic("expected an item")
  Console.print("{post.title}, {list.loaded_count()} of {list.length() else 0}")
  Console.print("{list.min_length()} {list.revision()} {list.awaited_revision() is none}")
  Console.print("{list.unwanted()}")

  list.supply(2, 9, [Post { title: "pushed", score: 0.5 }])
  list.notify(9, [Edit { at: 2, inserted: 1 }])
  :item(pushed) = list.get(2) else panic("expected the pushed item")
  Console.print(pushed.title)
}
STET
stet release
test "$(out/main)" = "$(printf '4..6 [3]\nhello, 1 of 2\n2 8 true\n[]\npushed')"

# This has claims of its own, which rest on the package's. If a proof in the package is lost, this
# also tends to name the step that's at fault, where the others only name `open_requests`.
cat > src/main.stet <<'STET'
import local/partlist { PartList, Request, Span, asks_for }

fn show(edit list: PartList<F64>, rows: Span) -> List<Request> {
  claim every p: Int {
    if asks_for(result, p) { (old list).is_missing(p) }
  }

  claim list.is_full() or every p in rows.start..rows.end { not list.is_missing(p) }
  claim if rows.start == rows.end { result.size == 0 }
  claim if (old list).is_within_budget() { list.is_within_budget() }

  list.view([rows])
}

fn main() {
  var list = PartList<F64>.new(0)
  for request in show(edit list, Span(0, 3)) { Console.print("{request.span}") }
}
STET
stet release
test "$(out/main)" = 0..3
