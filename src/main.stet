// verb-pieces --listen HOST:PORT --tables FOLDER [--allow NETWORK]...
//
// A UDP server that builds and takes apart verb forms, from the tables in a folder.

import addr
import cli
import io
import net
import serving
import system
import tasks
import ./lexicon { Lexicon }
import ./server
import ./tables

data Options is cli.Cli {
  listen: net.Address,    // where devices send their requests
  tables: cli.File,       // the folder of CSV tables
  allow: List<addr.Net>,  // a network to answer, in place of all the local ones
}

fn load(folder: Path) -> Lexicon {
  parsed = tables.read_folder(folder).parse()
  for warning in parsed.warnings {
    Log.line("verb-pieces: warning: {system.unquoted_line(warning.text())}")
  }

  parsed.value
}

fn main() -> u8 {
  options = cli.read<Options>("verb-pieces") catch e { return cli.report(e) }
  lexicon = load(options.tables.path()) catch mistake {
    return io.report(2, "verb-pieces: {system.unquoted_line(mistake.text())}")
  }

  _serving = serving.begin()
  socket = net.listen_udp(options.listen.host, options.listen.port) catch e {
    return io.report(1, "verb-pieces: {e}")
  }

  Console.line("listening on {options.listen}")
  was_told_to_stop = tasks.cancel_when(
    () => server.serve(socket, lexicon, options.allow),
    () => { _ = Signal.wait_for_term() },
  )
  if was_told_to_stop { 0 } else { io.report(1, "verb-pieces: the socket failed") }
}
