// Handles one connection: it signs a child in, and then answers each of their requests.
import cores
import error
import net
import server/listener
import server/rate
import server/saved_state
import server/slots
import ./aiming
import ./club { Child, Club, Name }
import ./drawing { Drawing, Full }
import ./program { Fault }
import ./state { database }
import ./svg
import ./trying { Promise, Trial }
import ./watching { Watcher }
import ./wire

const max_hello_size = club.max_token_size + 24     // with room for the word before a token
const max_line_size = program.max_source_size + 96  // with room for the word before a program

// Each child's allowance of the requests that cost the most, over all of their connections.
const pace = rate.Rate { name: "a child's costly requests", n: 10, per: 1s, burst: 100 }

// A connection has one request under way at a time. So this also limits how many edits a child can
// queue ahead of another's, and how many unread pictures they can leave in memory.
const connections = slots.Limit { name: "a child's connections", max_per_key: 8 }

pub const options: listener.Options = listener.Options {
  idle_timeout: 2m,  // This only applies until the client signs in.
  request_read_timeout: 2m,
  shutdown_timeout: 4s,
  files_per_connection: 0,
  memory_per_connection: 256 << 10,
}

pub fn handle_connection(edit connection: listener.Connection, members: Club) {
  connection.mark_idle()  // A shutdown doesn't wait for a connection that is between requests.

  // Any other first line closes the connection, since the client may be speaking another protocol.
  token = read_hello(edit connection)
    else return connection.send("error hello begin with hello and your token\n")

  child =
    members.sign_in(token) else return connection.send("error token that isn't anyone's token\n")

  slots.try_run(connections, child.name, () => serve_child(edit connection, child))
    else connection.send(
      "error busy you have {connections.max_per_key} connections, so close one\n"
    )
}

// Returns the token, or none if the line isn't a hello.
fn read_hello(edit connection: listener.Connection) -> Text? {
  line = connection.read_line(max_hello_size).utf8_lossy() catch :too_long { return none }
  ["hello", token] = line.words().list() else return none
  token
}

type Request =
  | draw(source: Text)
  | try_out(source: Text)
  | preview
  | aim(number: Text)
  | keep
  | show(name: Text?)
  | watch
  | picture
  | bye

fn parse_request(line: Str) -> Request? {
  (verb, rest) = line.trim().cut(' ')
  match (verb, rest) {
    // A `draw` by itself is likelier to be a slip than a wish to erase the child's work.
    ("draw", some(source)) => :draw(source.trim())
    ("try", some(source)) => :try_out(source.trim())
    ("preview", none) => :preview
    ("aim", some(number)) => :aim(number.trim())
    ("keep", none) => :keep
    ("show", _) => :show(rest.map(name => name.trim()))
    ("watch", none) => :watch
    ("picture", none) => :picture
    ("bye", none) => :bye
    else => none
  }
}

// Whether a request comes out of its child's allowance.
fn Request.is_costly(self) -> Bool { not (self is :show(_) | :bye) }

fn serve_child(edit connection: listener.Connection, child: Child) {
  connection.send("ok {child.name}\n")
  connection.idle_timeout = forever  // A child may think for long. TCP keepalive drops a dead peer.
  var watcher: Watcher? = none
  var trial: Trial? = none
  loop {
    line = read_request_line(edit connection, edit watcher) catch :too_long {
      connection.skip_line()
      connection.send("error {Fault.too_much_text}\n")
      continue
    }

    request = parse_request(line.utf8_lossy())
    if request is some(known) and known.is_costly() {
      if not rate.spend(pace, child.name, 1) {
        connection.send("error busy that's too many requests, so wait a second\n")
        continue
      }

      connection.flush()  // Otherwise earlier replies would wait for this one.
    }

    reply: Text = match request {
      some(:draw(source)) => draw(child, edit trial, source)
      some(:try_out(source)) => try_out(child.name, edit trial, source)
      some(:preview) => preview(edit connection, child.name, trial)
      some(:aim(number)) => aim(child.name, trial, number)
      some(:keep) => keep(child, edit trial)
      some(:show(name)) => show(name else child.name)
      some(:watch) => {
        connection.send("ok\n")
        watcher = watching.start(edit connection)
        continue
      }
      some(:picture) => picture_reply(edit connection, database.state().drawing())
      some(:bye) => return connection.send("ok\n")
      none => "error request expected draw COMMANDS, try COMMANDS, preview, aim STAR, keep, show, watch, picture or bye"
    }

    connection.send("{reply}\n")
  }
}

fn read_request_line(edit connection: listener.Connection, edit watcher: Watcher?) -> List<u8> {
  if edit watcher is some(active) { return active.read_line(edit connection, max_line_size) }
  connection.mark_idle()
  connection.read_line(max_line_size)
}

const full_reply: Text = "error full the drawing already has {drawing.max_stretches} stretches"
const no_trial_reply: Text = "error missing you have no trial, so try some commands first"

fn draw(child: Child, edit trial: Trial?, source: Str) -> Text {
  // The edit is of the program that was sent, and is held to no promise.
  claim before state.State.draw(_, _, drawn, held_to) { drawn == source and held_to is none }

  claim (result == "ok") == (saved_state.Database.change returned _)
  claim if result == "ok" { state.State.draw returned _ }
  claim if result == "ok" { trial is none } else { identical(trial, old trial) }

  save_edit(child, edit trial, source, promised: none)
}

// Both `draw` and `keep` end here. Only `keep` has a promise, and an edit that would break it is
// stale. Returns the reply, which is only `ok` once the program is on disk. That ends any trial.
fn save_edit(child: Child, edit trial: Trial?, source: Str, promised: Promise?) -> Text {
  // **Not lost.** A child is told `ok` exactly when the store has confirmed their edit.
  claim (result == "ok") == (saved_state.Database.change returned _)

  // That edit is of just the program that they sent, and wasn't refused.
  claim before state.State.draw(_, _, drawn, held_to) { drawn == source and held_to == promised }
  claim if result == "ok" { state.State.draw returned _ }

  claim if result == "ok" { trial is none } else { identical(trial, old trial) }

  database.change(child.author, (state, tx) => state.draw(tx, source, promised)) catch e {
    return match e {
      Fault(fault) => "error {fault}"
      Full(_) => full_reply
      trying.Stale(_) => "error stale the drawing has changed, so try again"
      error.Error(failure) => report_failed_save(failure)
    }
  }

  trial = none
  "ok"
}

fn report_failed_save(failure: error.Error) -> Text {
  Log.line("can't save a program: {failure}")
  if failure.had_no_effect() {
    return "error unsaved that couldn't be saved, so send it again"
  }

  "error unsure that may not have been saved, so send it again"
}

fn show(name: Str) -> Text {
  drawing = database.state().drawing()
  source = drawing.source_of(name) else return "error missing nobody of that name has a stretch"
  "ok {source}"
}

// Does long work on another thread, so that other children aren't kept waiting. The work is only
// dropped if this connection is canceled or out of time. Then there's no reply, so it's aborted.
fn compute_aside<R: Copy + Owned, E: Copy>(work: pure fn() -> R fails E) -> R {
  cores.compute(work) else fail listener.EndReason.aborted
}

fn picture_reply(edit connection: listener.Connection, drawing: Frozen<Drawing>) -> Text {
  connection.reserve_memory(svg.memory_needed(drawing))
  compute_aside(() => "ok {svg.render(drawing).text()}")
}

// ## Trials

fn try_out(name: Name, edit trial: Trial?, source: Str) -> Text {
  // **In private.** Like `preview` and `aim`, this only reads the store.
  claim never uses saved_state.Store except [saved_state.Database.state]

  // A new trial is of the program that was sent, and the reply says just what its outcome is.
  claim before Trial.new(_, editor, commands) { editor == name and commands.source == source }
  claim if succeeds and result.starts_with("ok") {
    trial is some(held) and result == tried_reply(held)
  } else {
    identical(trial, old trial)
  }

  working = program.compile(source) catch fault { return "error {fault}" }
  drawing = database.state().drawing()
  tried = compute_aside(() => Trial(drawing, name, working)) catch Full(_) { return full_reply }
  trial = tried
  tried_reply(tried)
}

fn tried_reply(tried: Trial) -> Text { "ok {wire.outcome_words(tried.promise.outcome)}" }

fn preview(edit connection: listener.Connection, name: Name, trial: Trial?) -> Text {
  claim never uses saved_state.Store except [saved_state.Database.state]

  tried = trial else return no_trial_reply
  drawing = database.state().drawing()
  edited = compute_aside(() => Frozen.of(tried.drawn_on(drawing, name))) catch Full(_) {
    return full_reply
  }

  picture_reply(edit connection, edited)
}

fn aim(name: Name, trial: Trial?, number: Str) -> Text {
  claim never uses saved_state.Store except [saved_state.Database.state]

  drawing = database.state().drawing()
  star = wire.find_star(drawing.page, number) else return "error missing no star has that number"
  from = if trial is some(tried) { tried.end_in(drawing, name) } else { drawing.end_for(name) }
  advice = compute_aside(() => aiming.aim(drawing.page, from, star))
  "ok {wire.advice_words(advice)}"
}

fn keep(child: Child, edit trial: Trial?) -> Text {
  // **As tried.** The edit is of the trial's program, and is held to the trial's promise.
  claim before state.State.draw(_, _, drawn, held_to) {
    old trial is some(held) and drawn == held.program.source and held_to == held.promise
  }

  claim (result == "ok") == (saved_state.Database.change returned _)
  claim if result == "ok" { state.State.draw returned _ }

  tried = trial else return no_trial_reply
  save_edit(child, edit trial, tried.program.source, promised: tried.promise)
}

// The listener calls this whenever a connection ends, unless handle_connection returned normally.
pub fn send_goodbye(socket: net.Conn, reason: listener.EndReason) {
  match reason {
    :full => _ = Net.write(socket, "error busy the server has too many connections\n")
    :draining | :idle | :too_long | :stopped(_) | :closed | :aborted => {}
  }
}
