// Receives datagrams, and answers each in a task of its own.
import addr
import net
import semaphore { Semaphore }
import tasks
import ./lexicon { Lexicon }
import ./protocol

// No UDP datagram is larger than this, so any word that was sent in a reply can be sent back.
const max_request_size = 65_535

// By then a device has asked again or given up, so a lookup that's still waiting is dropped.
const request_timeout = 10s

// A request keeps a worker while it waits for its turn. When all are busy, no datagram is read.
const max_workers = 2048

// With this many under way, a device only gets in if it has none, so floods can't take the rest.
const crowded_size = max_workers / 2

// This is enough for a class that shares one address.
const max_requests_per_device = 256

data Datagram { sender: net.Peer, address: addr.Addr, bytes: List<u8> }

// Each device's requests take turns, so one that sends many costly words only holds itself up.
shared port Turns = DeviceQueues { admit, release, handle }

type DeviceQueues {
  queues: Map<addr.Addr, Semaphore> = Map(),
  request_counts: Map<addr.Addr, Int> = Map(),
  total: Int = 0,
}

// A request counts toward its device's limit until this is dropped.
unique type Admission { device: addr.Addr } cleanup Turns.release(device)

fn DeviceQueues.admit(edit self, device: addr.Addr) -> Admission? {
  if @request_counts.get(device) is some(count)
      and (count == max_requests_per_device or @total >= crowded_size) {
    return none
  }

  @request_counts.increment(device)
  @total += 1
  Admission { device }
}

fn DeviceQueues.release(edit self, device: addr.Addr) {
  edit count = @request_counts.get(device) else return
  count -= 1
  @total -= 1
  if count == 0 { @request_counts.swap_remove(device) }
}

fn DeviceQueues.handle(
  edit self,
  device: addr.Addr,
  request: semaphore.Request,
) -> semaphore.Response {
  edit queue = @queues.get_or_insert(device, Semaphore.new(1))
  response = queue.handle(request)
  if queue.is_idle() { @queues.swap_remove(device) }
  response
}

// A sender's address can be forged, and a reply is much larger than its request, so a server that
// answered everyone could be used to flood a stranger. With no networks given, it answers local
// ones.
fn is_allowed(sender: addr.Addr, networks: [addr.Net]) -> Bool {
  if networks.is_empty() {
    return sender.unmapped().scope() is :loopback | :private | :link_local
  }

  networks.any(network => network.contains(sender))
}

fn next_datagram(socket: net.Socket) -> tasks.Next<Datagram> {
  // The pool pauses after `:not_yet`, so no sender may be able to cause that.
  claim every Udp.receive(_, _, _) returned received {
    if received is :ok(_, sender) { result is :ok(datagram) and datagram.sender == sender }
  }

  var bytes = List<u8>()
  match Udp.receive(socket, edit bytes, max_request_size) {
    :ok(_, sender) => {
      endpoint = sender.endpoint() else panic("a UDP sender has an address")
      :ok(Datagram { sender, address: endpoint.address, bytes })
    }
    :refused | :timed_out => :not_yet
    :closed | :canceled | :malformed => :done
  }
}

// Does the work after the device's earlier requests. Returns none if there are too many of those,
// or if they take too long.
fn in_turn(device: addr.Addr, work: fn() -> Text?) -> Text? {
  _admission = try Turns.admit(device)
  tasks.limit_waits(request_timeout, () => {
    semaphore.with_permit_from(request => Turns.handle(device, request), work)
  }) catch tasks.CancelReason(_) {
    none
  }
}

fn handle_datagram(socket: net.Socket, lexicon: Lexicon, networks: [addr.Net], datagram: Datagram) {
  // All that's sent is this datagram's answer, to its sender, and at most once.
  claim before Udp.reply(_, receiver, sent) {
    receiver == datagram.sender and any protocol.answer(_, asked) returned some(answer) {
      asked == datagram.bytes and sent == answer.bytes
    }
  }

  claim before Udp.reply(_, _, _) { is_allowed(datagram.address, networks) }
  claim Udp.reply.calls.size <= 1
  claim never uses Udp except [Udp.reply]

  if not is_allowed(datagram.address, networks) { return }
  reply = in_turn(datagram.address, () => protocol.answer(lexicon, datagram.bytes)) else return

  // A request changes nothing, so a device whose reply is lost just asks again.
  _ = Udp.reply(socket, datagram.sender, reply)
}

// Returns true if it was canceled, and false if the socket failed.
pub fn serve(socket: net.Socket, lexicon: Lexicon, networks: [addr.Net]) -> Bool {
  claim never uses Udp except [Udp.receive, handle_datagram]

  with Turns = DeviceQueues {} {
    tasks.workers<Datagram>(
      max_tasks: max_workers,
      limits: tasks.request_limits,
      () => next_datagram(socket),
      datagram => handle_datagram(socket, lexicon, networks, datagram),
    )
  }

  tasks.is_canceled()
}
