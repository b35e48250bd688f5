// Keeps one client's mirror up to date. The server remembers what the client holds and sends the
// difference, so a slow client skips ahead, and needs no queue.
import server/listener
import ./drawing { Drawing }
import ./mirror { Piece }
import ./state { database }
import ./wire

const send_size = 32 << 10  // A large batch is sent in parts of about this size.

pub type Watcher { seen: List<Piece> }

// Sends a complete redraw.
pub fn start(edit connection: listener.Connection) -> Watcher {
  drawing = database.state().drawing()
  connection.send(wire.page_lines(drawing.page))
  var watcher = Watcher { seen: [] }
  watcher.send_batch(edit connection, drawing)
  watcher
}

// Sends updates as they happen, until the client sends a line, which it returns.
pub fn Watcher.read_line(
  edit self,
  edit connection: listener.Connection,
  max_size: Int,
) -> List<u8> {
  loop {
    drawing = database.state().drawing()
    if @is_behind(drawing) { @send_batch(edit connection, drawing) }

    news = database.watch(state => @is_behind(state.drawing())) catch e {
      Log.line("can't watch the drawing: {e}")
      fail listener.EndReason.aborted
    }

    connection.mark_idle()
    return connection.read_line_or(max_size, news.key, () => news.is_due()) else continue
  }
}

fn Watcher.is_behind(self, drawing: Drawing) -> Bool { mirror.of(drawing) != @seen }

fn Watcher.send_batch(edit self, edit connection: listener.Connection, drawing: Drawing) {
  // The updates are worked out from what the client last got, and what it gets is remembered.
  claim before mirror.updates(from, to) { from == old @seen and to == mirror.of(drawing) }
  claim if succeeds { @seen == mirror.of(drawing) }

  now = mirror.of(drawing)
  var lines = ""
  for update in mirror.updates(@seen, now) {
    lines.add(wire.update_line(update))
    if lines.size >= send_size { connection.send(replace(edit lines, "")) }
  }

  connection.send(lines + wire.score_line(drawing.score()))
  @seen = now
}
