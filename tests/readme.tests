// README.md's examples, word for word, so that other tests can run just what an app would copy.

import partlist { Edit, PartList, Reply, Request, Span, picture }
import system { FakeStdout }

// What was in view in the last frame, and whether that has moved since the app last cancelled.
pub data Scroll { rows: List<Span> = [], has_moved: Bool = false }

pub fn frame(edit list: PartList<Text>, edit scroll: Scroll, rows: [Span], is_dragging: Bool) {
  // This comes first, since `unwanted` goes by the last view.
  for request in list.view(rows) { Console.print("fetch {request.id}: {request.span}") }

  // Cancel only if the view has moved, and only once a drag of the scroll bar has stopped.
  if rows != scroll.rows { scroll = Scroll { rows: copy rows, has_moved: true } }
  if is_dragging or not scroll.has_moved { return }
  scroll.has_moved = false

  for id in list.unwanted() {
    list.cancel(id)
    Console.print("abort {id}")
  }

  // Cancelling may have made room under `max_open`.
  for request in list.view(rows) { Console.print("fetch {request.id}: {request.span}") }
}

pub fn on_push(edit list: PartList<Text>, revision: Size, position: Size, take message: Text) {
  // The notice makes room for the message, and `supply` fills it.
  outcome = list.notify(revision, [Edit { at: position, inserted: 1 }])

  // An ignored notice is a repeat or is stale, and a stale message would replace a true row.
  if outcome == :ignored { return }

  // If this fails, nothing is lost, since `view` requests what's missing.
  _ = list.supply(position, revision, [message]) catch problem { Log.line("{problem}") }
}

// Returns the rows to fetch for a request's span.
pub fn widened(span: Span) -> Span { Span(max(span.start - 10, 0), span.end + 10) }

// Passes in the server's reply for `widened(span)`.
pub fn on_wide_reply(edit list: PartList<Text>, id: Int, span: Span, reply: Reply<Text>) {
  start = widened(span).start
  above = copy reply.items.first_items(span.start - start)
  items = copy reply.items[above.size..]

  // If the server merely stopped short, a reply with no items would be taken for the list's end.
  if items.is_empty() and not above.is_empty() and not reply.is_last and reply.length is none {
    list.report_failure(id)
    return
  }

  // A reply may have more items than were asked for, so only the rows above need `supply`. An
  // ignored reply may be from before a `reset`, so its rows can't be trusted.
  if list.receive(id, Reply { ..reply, items }) == :ignored { return }
  _ = list.supply(start, reply.revision, above) catch problem { Log.line("{problem}") }
}

const readme: [u8] = embed "../README.md"
const this_file: [u8] = embed "readme.tests"

test "each of README.md's examples after the first is in this file" {
  blocks = readme.utf8_lossy().split_text("```stet\n").map(rest => copy rest.cut_text("```").0)
  expect blocks[2..].filter(block => not this_file.contains(block)) == []
}

// What `frame` asks of the transport, in order.
pub type Command = fetch(Request) | abort(Int)

// Calls `frame`, and returns the commands that it prints.
pub fn frame_commands(
  edit list: PartList<Text>,
  edit scroll: Scroll,
  rows: [Span],
  is_dragging: Bool,
) -> List<Command> {
  var stdout = FakeStdout.new()
  with Console = edit stdout { frame(edit list, edit scroll, rows, is_dragging) }
  stdout.out.utf8_lossy().lines().map(line => {
    numbers = line.split_in(ascii_set(" :.")).filter_map(word => Size.of(try word.to_int()))
    match numbers[..] {
      [id, start, end] => :fetch(Request { id, span: Span(start, end), revision: list.revision() })
      [id] => :abort(id)
      else => panic("expected a fetch or an abort")
    }
  })
}

fn letters(text: Str) -> List<Text> { text.char_list().map(letter => "{letter}") }

// Returns a list of unknown length, whose request 1 is for 3..5.
fn waiting_list() -> PartList<Text> {
  var list = PartList<Text>.new(0)
  expect list.view([Span(3, 5)]) == [Request { id: 1, span: Span(3, 5), revision: 0 }]
  list
}

test "a push from before a reset doesn't replace a true item" {
  var list = PartList<Text>.new(0)
  list.reset(7, 3)
  list.supply(0, 7, letters("abc"))
  on_push(edit list, 7, 1, "x")
  expect picture(list, 3) == "abc"
}

type Small = Int where 0 <= it < 8
type Arrival = true_notice(Small) | stale_push(Small, Small)

test "no push whose notice is ignored or refused is ever shown" (arrivals: List<Arrival>) {
  var list = PartList<Text>.new(4, 8)
  for arrival in arrivals {
    match arrival {
      // This fails if it releases a stale notice, but is applied all the same.
      :true_notice(at) => {
        _ = list.notify(list.revision() + 1, [Edit { at, inserted: 2 }]) catch _ { :applied }
      }

      // One for a later revision is just past the end, where the true notice will make room.
      :stale_push(offset, at) => {
        revision = list.revision() - 4 + offset
        ahead = revision - list.revision()
        position = if ahead > 0 { list.min_length() + 2 * ahead - 1 } else { at }
        on_push(edit list, revision, position, "x") catch _ {}
      }
    }

    expect list.loaded_count() == 0
  }
}

test "a drag that ends where it began still cancels what it asked for on the way" {
  var list = PartList<Text>.new(0), scroll = Scroll {}
  _ = frame_commands(edit list, edit scroll, [Span(0, 3)], is_dragging: false)
  _ = frame_commands(edit list, edit scroll, [Span(50, 53)], is_dragging: true)
  expect frame_commands(edit list, edit scroll, [Span(0, 3)], is_dragging: true) == []
  expect frame_commands(edit list, edit scroll, [Span(0, 3)], is_dragging: false) == [:abort(2)]
}

test "a wide reply loads the rows on both sides, even if it's early" {
  var list = waiting_list()
  revision: Size = each(0, 1)
  on_wide_reply(edit list, 1, Span(3, 5), Reply { revision, items: letters("abcdefg") })
  list.notify(1, [])
  expect picture(list, 8) == "abcdefg." and list.awaited_revision() is none
}

test "a wide reply with only rows above its request ends the list only if it says so" {
  short = Reply { revision: 0, items: letters("ab") }
  (reply, expected) = each(
    (short, "...!!."),
    (Reply { ..short, is_last: true }, "ab.###"),
    (Reply { ..short, length: 2 }, "ab####"),
    (Reply { ..short, items: [] }, "...###"),
  )

  var list = waiting_list()
  on_wide_reply(edit list, 1, Span(3, 5), reply)
  expect picture(list, 6) == expected
}

test "a wide reply from before a reset loads nothing" {
  var list = waiting_list()
  list.reset(0)
  on_wide_reply(edit list, 1, Span(3, 5), Reply { revision: 0, items: letters("abcdefg") })
  expect list.loaded_count() == 0
}
