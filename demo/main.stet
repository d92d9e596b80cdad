// A program that uses the package. It shows a window on a list of songs, which someone else edits
// while a reply is on its way.

import partlist { Edit, Options, PartList, Reply, Request, Span }

// Stands in for the remote list.
data Server { revision: Size, songs: List<Text> }

fn Server.answer(self, request: Request) -> Reply<Text> {
  start = min(request.span.start, @songs.size)
  items = copy @songs[start..].first_items(request.span.size())
  Reply { revision: @revision, items, is_last: start + items.size == @songs.size }
}

// Sends the requests that a view needs. The replies are returned, to be delivered later.
fn fetch(edit list: PartList<Text>, server: Server, window: Span) -> List<(Int, Reply<Text>)> {
  list.view([window]).map(request => (request.id, server.answer(request)))
}

fn deliver(edit list: PartList<Text>, take replies: List<(Int, Reply<Text>)>) {
  for (id, reply) in take replies { list.receive(id, reply) }
}

fn show(list: PartList<Text>, window: Span, caption: Str) {
  var line = "{caption}:".pad_end(24)
  for position in window.start..window.end {
    cell: Str = match list.get(position) {
      :item(song) => song
      :pending => "..."
      :failed => "(failed)"
      :missing => "-"
      :past_end => "(end)"
    }

    line.add(cell.pad_end(9))
  }

  Console.print(line.trim_end())
}

fn main() {
  var server = Server { revision: 0, songs: List.filled_by(1000, n => "song{n}") }
  var list = PartList<Text>.new(server.revision, none, Options { page_size: 3, budget: 8 })

  top = Span(0, 5)
  slow = fetch(edit list, server, top)
  show(list, top, "asked")

  // Before those replies come, song1 is deleted and another song is put first.
  server.songs.remove(1)
  server.songs.insert(0, "new")
  server.revision += 1
  list.notify(server.revision, [Edit { at: 1, deleted: 1 }, Edit { at: 0, inserted: 1 }])
  show(list, top, "edited")

  deliver(edit list, slow)
  show(list, top, "late replies")

  for request in list.view([top]) { list.report_failure(request.id) }
  show(list, top, "network down")

  list.retry()
  deliver(edit list, fetch(edit list, server, top))
  show(list, top, "retried")

  bottom = Span(996, 1001)
  deliver(edit list, fetch(edit list, server, bottom))
  show(list, bottom, "scrolled to the end")
  show(list, top, "the top, over budget")

  // The view passes the middle, and has left before those replies come.
  middle = Span(500, 505)
  late = fetch(edit list, server, middle)
  deliver(edit list, fetch(edit list, server, top))
  for id in list.unwanted() { list.cancel(id) }
  deliver(edit list, late)
  show(list, middle, "the middle, cancelled")
}
