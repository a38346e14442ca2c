// A UDP server that plays a room of color mixing ceiling lamps. README.md has the protocol.
import cli
import io
import net
import serving
import tasks
import ./inbox { Datagram }
import ./local_network { is_local, is_served }
import ./recent
import ./room { LampCount, Room }
import ./service { Shared }

// Plays a room of color mixing ceiling lamps, over UDP.
data Options is cli.Cli {
  listen: net.Address,   // where callers send their requests
  lamps: LampCount = 6,  // how many lamps the room has
  seed: Int = 1,         // picks the strengths of their emitters
  manual_clock: Bool,    // time passes only when a caller advances it
}

// A command is forgotten in just one way.
claim never uses recent.Recent.forget_old except [service.forget_old]
claim never uses service.forget_old except [inbox.receive_or_forget]

fn handle_datagram(socket: net.Socket, datagram: Datagram) {
  // Only a caller on the local network reaches the room, or is sent anything.
  claim before service.respond(caller, _) { is_local(caller.address) }
  claim before Udp.reply(_, to, _) {
    any service.respond(caller, _) returned _ { to.endpoint() == caller }
  }

  endpoint = datagram.sender.endpoint() else return
  if not is_served(endpoint.address) { return }
  answer = service.respond(endpoint, datagram.bytes) else return
  if Udp.reply(socket, datagram.sender, answer) is :refused {
    Log.line("the system refused to send a reply of {answer.size} bytes")
  }
}

// Takes one request at a time, so that they act in the order of their arrival. Returns true if it
// was canceled, and false if the socket failed.
fn serve(socket: net.Socket) -> Bool {
  tasks.workers<Datagram>(
    max_tasks: 1,
    limits: tasks.request_limits,
    () => inbox.next_datagram(socket),
    datagram => handle_datagram(socket, datagram),
  )
  tasks.is_canceled()
}

pub fn main() -> u8 {
  options = cli.read<Options>("lamps") catch e { return cli.report(e) }
  _serving = serving.begin()
  socket = net.listen_udp(options.listen.host, options.listen.port)
  port = LocalPort.of_socket(socket) else panic("an open UDP socket has a port")
  Console.line("listening on {options.listen.line_with_port(port)}")

  with Shared = service.new(Room.new(options.lamps, options.seed), options.manual_clock) {
    was_told_to_stop = tasks.cancel_when(
      () => tasks.cancel_when(() => serve(socket), service.keep_time),
      () => { _ = Signal.wait_for_term() },
    )
    if was_told_to_stop { 0 } else { io.report(1, "lamps: the socket failed") }
  }
}
