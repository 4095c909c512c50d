fn answers(sender: Str, networks: Str = "") -> Bool {
  is_allowed(addr.parse(sender) else panic("that's an address"), addr.parse_nets(networks))
}

test "local networks are answered, and the internet isn't" {
  expect answers(each("127.0.0.1", "10.1.2.3", "::ffff:192.168.0.9", "fe80::1", "fd00::1"))
  expect not answers(each("8.8.8.8", "::ffff:8.8.8.8", "2600::1", "224.0.0.1", "255.255.255.255"))
}

test "a school can name its own networks instead" {
  expect answers(each("192.0.2.7", "::ffff:192.0.2.7"), "192.0.2.0/24")
  expect not answers("10.1.2.3", "192.0.2.0/24")
}
