// Lets the scripts start the built server, and call it on real sockets.
import exec
import json
import net
import settings
import tasks

fn server_port() -> net.Port { settings.port("PORT") else panic("PORT isn't set") }

pub fn with_server<E>(flags: List<Text>, scenario: fn() fails E) {
  program = Env.get("PROGRAM") else panic("PROGRAM isn't set")
  command = exec.any_program(program, flags + ["--listen", "127.0.0.1:{server_port()}"])
  :started(server) = exec.start(command, exec.Start { output: :pipe, error: :inherit })
    else panic("the server didn't start")
  if Exec.stream(server, :output)?.next() is none { panic("the server didn't start") }

  scenario()
  if exec.stop(server, :term, 10s) is not :exited(0) { panic("the server didn't stop cleanly") }
}

pub fn connect() -> net.Socket {
  :ok(socket) = Udp.connect("127.0.0.1", server_port()) else panic("there's no socket to call from")
  socket
}

pub fn send(socket: net.Socket, request: Str) {
  if Udp.write(socket, request) is not :sent { panic("a request couldn't be sent") }
}

pub fn exchange(socket: net.Socket, request: Str, patience: Duration = 30s) -> json.Doc {
  send(socket, request)
  var bytes = List<u8>()
  received = tasks.limit_waits(patience, () => Udp.receive(socket, edit bytes, 65_507))
  if received is not :ok(_, _) { panic("no reply came") }
  json.parse(bytes)
}

pub fn ask(socket: net.Socket, request: Str) -> json.Doc {
  reply = exchange(socket, request)
  if not reply.at("ok").bool() { panic("a request was refused") }
  reply
}
