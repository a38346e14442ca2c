// Who is served. A sender's address can be forged, and replies are far larger than requests.
// Answering beyond the local network would let anyone use this server to flood a stranger.
import addr

pub fn is_served(address: addr.Addr) -> Bool {
  claim result == is_local(address)

  // `scope` goes by the IPv4 address inside a 6to4 or NAT64 one, though those are global.
  is_tunneled = address.destination() != address.unmapped()
  not is_tunneled and address.scope() is :loopback | :private | :link_local
}

// The loopback, private and link-local ranges, written out so as to share nothing with the code.
pub spec fn is_local(address: addr.Addr) -> Bool {
  match address {
    :v4(number) => is_local_v4(number)
    :v6(0, 1) => true                                                  // ::1
    :v6(0, low) => low >> 32 == 0xffff and is_local_v4(u32.wrap(low))  // IPv4-mapped
    :v6(high, _) => high >> 48 is 0xfc00..=0xfdff | 0xfe80..=0xfebf    // fc00::/7, fe80::/10
  }
}

// 127.0.0.0/8, 10.0.0.0/8, 172.16.0.0/12, 192.168.0.0/16 and 169.254.0.0/16.
spec fn is_local_v4(number: u32) -> Bool {
  number >> 24 is 127 | 10 or number >> 16 is 0xac10..=0xac1f | 0xc0a8 | 0xa9fe
}
