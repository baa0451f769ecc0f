fn address(text: Str) -> addr.Addr { addr.parse(text) else panic("that's an address") }

test "only local senders are answered by default" {
  senders = Senders([])
  expect senders.has(
    address(each("127.0.0.1", "10.1.2.3", "172.31.0.9", "192.168.1.20", "::1", "fd00::5"))
  )
  expect not senders.has(address(each("8.8.8.8", "172.32.0.1", "224.0.0.1", "2001:4860::1")))
}

test "the operator's networks replace the local ones" {
  senders = Senders(addr.parse_nets("203.0.113.0/24"))
  expect senders.has(address("203.0.113.7")) and not senders.has(address("10.1.2.3"))
}
