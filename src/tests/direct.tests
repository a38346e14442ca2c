// Calls the service directly, with no network, for tests that need many requests or exact times.
import addr
import json
import ../reply { Reply }
import ../service

// The simulator's own clock creeps on when it's read thousands of times, and these tests need the
// exact millisecond.
pub shared type HeldClock { pub time: MonotonicTime }

pub HeldClock is Clock {
  forward now, monotonic_micros
  fn monotonic(self) -> MonotonicTime { @time }
}

pub fn submit(datagram: Str, caller: u16 = 1) -> Reply {
  sender = addr.Endpoint { address: :v4(1), port: caller }
  json.try_decode<Reply>(service.respond(sender, datagram) else panic("a request gets a reply"))
    else panic("a reply can be read")
}
