// verb-pieces --listen HOST:PORT --tables FOLDER
//
// A UDP server that builds and takes apart verb forms, from the tables in a folder.

import cli
import io
import net
import serving
import system
import tasks
import ./lexicon { Lexicon }
import ./protocol
import ./tables

// No UDP datagram is larger than this.
const max_request_size = 65_535

data Options is cli.Cli {
  listen: net.Address,  // where devices send their requests
  tables: cli.File,     // the folder of CSV tables
}

data Datagram { sender: net.Peer, bytes: List<u8> }

fn next_datagram(socket: net.Socket) -> tasks.Next<Datagram> {
  var bytes = List<u8>()
  match Udp.receive(socket, edit bytes, max_request_size) {
    :ok(_, sender) => :ok(Datagram { sender, bytes })
    :refused | :timed_out => :not_yet
    :closed | :canceled | :malformed => :done
  }
}

fn handle_datagram(socket: net.Socket, lexicon: Lexicon, datagram: Datagram) {
  reply = protocol.answer(lexicon, datagram.bytes) else return

  // A request changes nothing, so a device whose reply is lost just asks again.
  _ = Udp.reply(socket, datagram.sender, reply)
}

// Returns true if it was canceled, and false if the socket failed.
fn serve(socket: net.Socket, lexicon: Lexicon) -> Bool {
  tasks.workers<Datagram>(
    limits: tasks.request_limits,
    () => next_datagram(socket),
    datagram => handle_datagram(socket, lexicon, datagram),
  )
  tasks.is_canceled()
}

fn main() -> u8 {
  options = cli.read<Options>("verb-pieces") catch e { return cli.report(e) }
  lexicon = tables.read_folder(options.tables.path()).lexicon() catch mistake {
    return io.report(2, "verb-pieces: {system.unquoted_line(mistake.text())}")
  }

  _serving = serving.begin()
  socket = net.listen_udp(options.listen.host, options.listen.port) catch e {
    return io.report(1, "verb-pieces: {e}")
  }

  Console.line("listening on {options.listen}")
  was_told_to_stop =
    tasks.cancel_when(() => serve(socket, lexicon), () => { _ = Signal.wait_for_term() })
  if was_told_to_stop { 0 } else { io.report(1, "verb-pieces: the socket failed") }
}
