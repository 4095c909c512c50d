import ./example { example, lexicon_of }

fn address(text: Str) -> addr.Addr { addr.parse(text) else panic("that's an address") }

fn answers(sender: Str, networks: Str = "") -> Bool {
  is_allowed(address(sender), addr.parse_nets(networks))
}

test "local networks are answered, and the internet isn't" {
  expect answers(each("127.0.0.1", "10.1.2.3", "::ffff:192.168.0.9", "fe80::1", "fd00::1"))
  expect not answers(each("8.8.8.8", "::ffff:8.8.8.8", "2600::1", "224.0.0.1", "255.255.255.255"))
}

test "a school can name its own networks instead" {
  expect answers(each("192.0.2.7", "::ffff:192.0.2.7"), "192.0.2.0/24")
  expect not answers("10.1.2.3", "192.0.2.0/24")
}

with Turns = DeviceQueues {}

// A request that arrives `at` some time after the first, and whose lookup `takes` some time.
data Arrival { device: Text = "10.0.0.1", at: Duration = 0s, takes: Duration = 0s }

// Says when each request's lookup began, or when the request was dropped.
fn turns(arrivals: [Arrival]) -> List<Text> {
  start = Clock.monotonic()
  tasks.map(arrivals, max_tasks: arrivals.size, arrival => {
    _ = tasks.sleep(arrival.at)
    in_turn(address(arrival.device), () => {
      began = Clock.monotonic() - start
      _ = tasks.sleep(arrival.takes)
      "began at {began}"
    }) else "dropped at {Clock.monotonic() - start}"
  })
}

test "a device's requests take turns, and don't hold up another device" {
  expect turns([
    Arrival { takes: 3s },
    Arrival { at: 1s, takes: 3s },
    Arrival { at: 2s },
    Arrival { at: 2s, device: "10.0.0.2" },
  ]) == ["began at 0s", "began at 3s", "began at 6s", "began at 2s"]
}

test "a request that's still waiting after 10 s is dropped, and its device is answered again" {
  // Only work that ignores its deadline can keep a turn for longer than a later request waits.
  (_, later) = tasks.all(
    () => in_turn(address("10.0.0.1"), () => tasks.uncanceled(1m, () => "{tasks.sleep(12s)}")),
    () => turns([Arrival { at: 1s }, Arrival { at: 2001ms }, Arrival { at: 20s }]),
  )
  expect later == ["dropped at 11s", "began at 12s", "began at 20s"]
  expect Turns.queues.is_empty() and Turns.request_counts.is_empty()
}

test "a lookup that's not done in 10 s gives no reply" {
  lexicon = lexicon_of(example())
  delay = each(9s, 11s)
  reply = in_turn(address("10.0.0.1"), () => {
    _ = tasks.sleep(delay)
    protocol.answer(lexicon, `{"analyze":"zumo"}`)
  })

  expect (reply is none) == (delay == 11s)
}

test "a device with 256 requests under way has more dropped at once, until one is done" {
  full = [Arrival { takes: 3s }] + List.filled(255, Arrival { at: 1s })
  more = [Arrival { at: 2s }, Arrival { at: 2s, device: "10.0.0.2" }, Arrival { at: 4s }]
  outcomes = turns(full + more)
  expect outcomes[..256].all(outcome => outcome.starts_with("began"))
  expect outcomes[256..] == ["dropped at 2s", "began at 2s", "began at 4s"]
  expect Turns.queues.is_empty() and Turns.request_counts.is_empty()
}

type Floods = List<u8> where it.size <= 40

test "however many addresses flood, each gets a turn, and half the workers are left for others" (
  floods: Floods,
) {
  var under_way = List<Admission>()
  for n, size in floods {
    device = address("10.0.0.{n}")
    under_way.push(Turns.admit(device) else panic("a device's only request is admitted"))
    for _ in 0..2 * Int(size) {
      if Turns.admit(device) is some(admission) { under_way.push(admission) }
    }
  }

  expect under_way.size <= max_workers / 2 + floods.size
  under_way.clear()
  expect Turns.total == 0 and Turns.request_counts.is_empty()
}

test "with 1,024 requests under way, a device's second is dropped, until the crowd has gone" {
  crowd = List.filled_by(1023, n => Arrival { device: "10.0.1.{n % 4}", takes: 10ms })
  pair = [Arrival { at: 1ms, takes: 5ms }, Arrival { at: 2ms }]
  later = [Arrival { at: 5s, takes: 1s }, Arrival { at: 5001ms }]
  expect turns(crowd + pair + later)[1023..]
    == ["began at 1ms", "dropped at 2ms", "began at 5s", "began at 6s"]
}
