// A UDP server that plays a room of color mixing ceiling lamps. README.md has the protocol.
import addr
import cli
import io
import net
import serving
import tasks
import ./request
import ./room { LampCount, Room }
import ./service { Shared }

// Plays a room of color mixing ceiling lamps, over UDP.
data Options is cli.Cli {
  listen: net.Address,   // where callers send their requests
  lamps: LampCount = 6,  // how many lamps the room has
  seed: Int = 1,         // picks the strengths of their emitters
  manual_clock: Bool,    // time passes only when a caller advances it
}

data Datagram { sender: net.Peer, bytes: List<u8> }

// A sender's address can be forged, and replies are far larger than requests. Answering beyond
// the local network would let anyone use this server to flood a stranger.
fn is_served(address: addr.Addr) -> Bool { address.scope() is :loopback | :private | :link_local }

fn next_datagram(socket: net.Socket) -> tasks.Next<Datagram> {
  var bytes = List<u8>()
  match Udp.receive(socket, edit bytes, request.max_size) {
    :ok(_, sender) => :ok(Datagram { sender, bytes })
    :refused | :timed_out => :not_yet
    :closed | :canceled | :malformed => :done
  }
}

fn handle_datagram(socket: net.Socket, datagram: Datagram) {
  // Only a caller on the local network reaches the room, or is sent anything.
  claim before service.respond(caller, _) {
    caller.address.scope() is :loopback | :private | :link_local
  }

  claim before Udp.reply(_, to, _) {
    any service.respond(caller, _) returned _ { to.endpoint() == caller }
  }

  endpoint = datagram.sender.endpoint() else return
  if not is_served(endpoint.address) { return }
  answer = service.respond(endpoint, datagram.bytes) else return
  if Udp.reply(socket, datagram.sender, answer) is :refused {
    Log.line("the system refused to send a reply of {answer.size} bytes")
  }
}

// Takes one request at a time, so that they act in the order of their arrival. Returns true if it
// was canceled, and false if the socket failed.
fn serve(socket: net.Socket) -> Bool {
  tasks.workers<Datagram>(
    max_tasks: 1,
    limits: tasks.request_limits,
    () => next_datagram(socket),
    datagram => handle_datagram(socket, datagram),
  )
  tasks.is_canceled()
}

fn main() -> u8 {
  options = cli.read<Options>("lamps") catch e { return cli.report(e) }
  _serving = serving.begin()
  socket = net.listen_udp(options.listen.host, options.listen.port)
  port = LocalPort.of_socket(socket) else panic("an open UDP socket has a port")
  Console.line("listening on {options.listen.line_with_port(port)}")

  with Shared = service.new(Room.new(options.lamps, options.seed), options.manual_clock) {
    was_told_to_stop = tasks.cancel_when(
      () => tasks.cancel_when(() => serve(socket), service.keep_time),
      () => { _ = Signal.wait_for_term() },
    )
    if was_told_to_stop { 0 } else { io.report(1, "lamps: the socket failed") }
  }
}
