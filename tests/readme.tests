// README.md's examples, word for word, so that other tests can run just what an app would copy.

import partlist { Edit, PartList, Request, Span }
import system { FakeStdout }

pub fn frame(edit list: PartList<Text>, rows: Span, is_dragging: Bool) {
  // This comes first, since `unwanted` goes by the last view.
  for request in list.view([rows]) { Console.print("fetch {request.id}: {request.span}") }

  // Cancel only once a drag of the scroll bar has stopped.
  if is_dragging { return }

  for id in list.unwanted() {
    list.cancel(id)
    Console.print("abort {id}")
  }

  // Cancelling may have made room under `max_open`.
  for request in list.view([rows]) { Console.print("fetch {request.id}: {request.span}") }
}

pub fn on_push(edit list: PartList<Text>, revision: Size, position: Size, take message: Text) {
  // The notice makes room for the message, and `supply` fills it.
  list.notify(revision, [Edit { at: position, inserted: 1 }])

  // If this fails, nothing is lost, since `view` requests what's missing.
  _ = list.supply(position, revision, [message]) catch problem { Log.line("{problem}") }
}

const readme: [u8] = embed "../README.md"
const this_file: [u8] = embed "readme.tests"

test "each of README.md's examples after the first is in this file" {
  blocks = readme.utf8_lossy().split_text("```stet\n").map(rest => copy rest.cut_text("```").0)
  expect blocks[2..].filter(block => not this_file.contains(block)) == []
}

// What `frame` asks of the transport, in order.
pub type Command = fetch(Request) | abort(Int)

// Calls `frame`, and returns the commands that it prints.
pub fn frame_commands(edit list: PartList<Text>, rows: Span, is_dragging: Bool) -> List<Command> {
  var stdout = FakeStdout.new()
  with Console = edit stdout { frame(edit list, rows, is_dragging) }
  stdout.out.utf8_lossy().lines().map(line => {
    numbers = line.split_in(ascii_set(" :.")).filter_map(word => Size.of(try word.to_int()))
    match numbers[..] {
      [id, start, end] => :fetch(Request { id, span: Span(start, end), revision: list.revision() })
      [id] => :abort(id)
      else => panic("expected a fetch or an abort")
    }
  })
}
