// Decides who gets an answer. A datagram's sender can be forged, and a reply can be larger than its
// request, so a server that answered the whole internet could be used to flood someone else.
import addr

// This machine, and the private and link-local networks.
const local_networks = "127.0.0.0/8,10.0.0.0/8,172.16.0.0/12,192.168.0.0/16,169.254.0.0/16,"
  + "::1/128,fc00::/7,fe80::/10"

pub type Senders { networks: List<addr.Net> }

// If the operator allows no networks, the local ones are.
pub fn Senders.new(allowed: [addr.Net]) -> Senders {
  if not allowed.is_empty() { return Senders { networks: copy allowed } }
  Senders { networks: addr.parse_nets(local_networks) catch _ { panic("those are networks") } }
}

pub fn Senders.has(self, address: addr.Addr) -> Bool {
  @networks.any(network => network.contains(address))
}
