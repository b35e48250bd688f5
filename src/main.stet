// turtle --listen HOST:PORT [--page FILE]
//
// Serves one long turtle drawing, in which each child owns a stretch. TOKENS lists the children as
// name:token pairs, and DATA names the folder that their programs are saved in.

import cli
import io
import net
import settings
import system
import tasks
import server/listener
import server/rules
import server/saved_state
import ./club { Club }
import ./page { Page }
import ./state { database }
import ./talk

data Options is cli.Cli {
  listen: net.Address,  // where clients connect
  page: cli.File?,      // a file of stars and ponds, to use in place of the built-in page
}

fn read_page(file: cli.File) -> Page {
  text = io.read(file.path()).utf8_lossy()
  page.parse(text) catch e { fail settings.invalid("--page", "{e.problem}") }
}

fn run_listener(address: net.Address, members: Club) {
  has_listened = listener.serve(
    address.host,
    address.port,
    talk.options,
    port => Console.line("listening on {address.line_with_port(port)}"),
    connection => talk.handle_connection(edit connection, members),
    talk.send_goodbye,
  )
  if not has_listened { tasks.quit(1) }
}

// The exit code is 2 for a bad setting, 3 if the data is in use, 4 if it's damaged, and 1 for any
// other failure.
fn main() {
  system.private_file_modes()  // so that this machine's other users can't read what it saves
  options = cli.read<Options>("turtle")
  members = club.from_env()
  sheet = if options.page is some(file) { read_page(file) } else { page.meadow }
  with saved_state.Store = database.open() {
    database.change(rules.no_caller(), (state, _) => state.redraw(sheet))
    database.upkeep().run(() => run_listener(options.listen, members))
  }
}
