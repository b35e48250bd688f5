// Keeps one client's mirror up to date. The server remembers what the client holds and sends the
// difference, so a slow client skips ahead, and needs no queue.
import server/listener
import ./drawing { Drawing }
import ./mirror { Piece }
import ./state { database }
import ./wire

const send_size = 32 << 10  // A large batch is sent in parts of about this size.

pub type Watcher { seen: List<Piece> }

// Sends a complete redraw.
pub fn start(edit connection: listener.Connection) -> Watcher {
  picture = database.state().picture()
  connection.send(wire.page_lines(picture.page))
  var watcher = Watcher { seen: [] }
  watcher.send_batch(edit connection, picture)
  watcher
}

// Sends updates as they happen, until the client sends a line, which it returns.
pub fn Watcher.read_line(
  edit self,
  edit connection: listener.Connection,
  max_size: Int,
) -> List<u8> {
  loop {
    picture = database.state().picture()
    if @is_behind(picture) { @send_batch(edit connection, picture) }

    news = database.watch(state => @is_behind(state.picture())) catch e {
      Log.line("can't watch the drawing: {e}")
      fail listener.EndReason.aborted
    }

    connection.mark_idle()
    return connection.read_line_or(max_size, news.key, () => news.is_due()) else continue
  }
}

fn Watcher.is_behind(self, picture: Drawing) -> Bool { mirror.of(picture) != @seen }

fn Watcher.send_batch(edit self, edit connection: listener.Connection, picture: Drawing) {
  // The updates are worked out from what the client last got, and what it gets is remembered.
  claim before mirror.updates(from, to) { from == old @seen and to == mirror.of(picture) }
  claim if succeeds { @seen == mirror.of(picture) }

  now = mirror.of(picture)
  var lines = ""
  for update in mirror.updates(@seen, now) {
    lines.add(wire.update_line(update))
    if lines.size >= send_size { connection.send(replace(edit lines, "")) }
  }

  connection.send(lines + wire.score_line(picture.score()))
  @seen = now
}
