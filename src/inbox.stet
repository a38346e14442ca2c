// Takes datagrams from the socket. It also decides when old commands are forgotten, since that's
// only safe once no datagram is waiting.
import net
import tasks
import ./request
import ./service

// No datagram is longer than this, since UDP's length field has 16 bits.
const max_udp_size = 65_535

pub data Datagram { sender: net.Peer, bytes: List<u8> }

// Waits no longer than until a command's 30 seconds are up, so that an idle server forgets on time.
pub fn next_datagram(socket: net.Socket) -> tasks.Next<Datagram> {
  patience = if service.next_expiry() is some(due) { due - Clock.monotonic() } else { forever }
  if patience <= 0s { return receive_or_forget(socket) }

  // This limit is only a shortcut. The socket skips a long datagram about ten times as fast as
  // `unless_too_long` and the pool can, and logs that it did.
  var bytes = List<u8>()
  match tasks.limit_waits(patience, () => Udp.receive(socket, edit bytes, request.max_size)) {
    :ok(_, sender) => unless_too_long(Datagram { sender, bytes })

    // The time limit can show as a cancel. The pool sees a real one for itself.
    :refused | :timed_out | :canceled => :not_yet
    :closed | :malformed => :done
  }
}

// Nothing says when a waiting datagram came, so it may be a copy that came in time. Old commands
// are forgotten only once there's none.
pub fn receive_or_forget(socket: net.Socket) -> tasks.Next<Datagram> {
  // The 30 seconds are counted up to a time from before the socket was found empty.
  claim before Udp.receive_now { Clock.monotonic called }

  // It was really empty, since the limit let in the longest datagram that there can be: 65,535
  // bytes, less the 8 of UDP's header.
  claim before service.forget_old(caught_up_at) {
    Clock.monotonic.calls.size == 1
      and Clock.monotonic returned caught_up_at
      and last Udp.receive_now(_, _, max_bytes) returned :empty
      and max_bytes >= 65_535 - 8
  }

  // It can't take the shortcut above. A socket that has skipped many long datagrams in a row says
  // `:empty` though more are waiting, and one of those could be a copy.
  var bytes = List<u8>()
  now = Clock.monotonic()
  match Udp.receive_now(socket, edit bytes, max_udp_size) {
    :ok(_, sender) => unless_too_long(Datagram { sender, bytes })
    :refused => :not_yet
    :closed => :done
    :empty => {
      service.forget_old(now)
      :not_yet
    }
  }
}

// Every datagram passes here, however it was received. One that's too long gets no reply.
fn unless_too_long(take datagram: Datagram) -> tasks.Next<Datagram> {
  if datagram.bytes.size <= request.max_size { :ok(datagram) } else { :not_yet }
}
