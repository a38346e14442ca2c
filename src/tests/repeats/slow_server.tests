// Compares a slow server with a plain model, as copies wait in its queue.
import json
import net
import tasks
import server/scenarios
import /src/main
import /src/reply { Reply }

with scenarios

// Work takes no time in a scene, so this makes each request take a while.
const work_time = 8050ms

type SlowUdp {}

SlowUdp is Udp {
  forward listen, connect, connect_public, write, write_all, send, send_public
  forward receive, receive_now, reply_all, close

  fn reply(self, socket: net.Socket, to: net.Peer, bytes: [u8]) -> Udp.reply {
    _ = tasks.sleep(work_time)
    Udp.reply(socket, to, bytes)
  }
}

fn slow_main() -> u8 {
  with Udp = SlowUdp {} { main.main() }
}

// Few ids, so that copies are common.
type Id = Int where 0 <= it <= 2

// Gaps come in steps of four seconds, so no arrival ties with the end of a request or of a memory.
type Gap = Int where 0 <= it <= 9
data Arrival { id: Id, gap: Gap }
type Arrivals = List<Arrival> where it.size <= 16

// Returns the replies, in the order that they came.
fn play_arrivals(arrivals: [Arrival]) -> List<Reply> {
  :ok(socket) = Udp.connect("127.0.0.1", 8090) else panic("there's no socket to call from")
  for arrival in arrivals {
    _ = tasks.sleep(4s * arrival.gap)
    expect Udp.write(socket, "\{\"id\":{arrival.id},\"op\":\"advance\",\"ms\":1}") is :sent
  }

  arrivals.map(_ => {
    var bytes = List<u8>()
    expect Udp.receive(socket, edit bytes, 65_507) is :ok(_, _)
    json.decode<Reply>(bytes)
  })
}

fn expect_queue_as_modeled(arrivals: [Arrival]) {
  scenarios.run(slow_main, settings: ["--listen", "127.0.0.1:8090", "--manual-clock"], () => {
    replies = play_arrivals(arrivals)
    var arrived_at = 0s, free_at = 0s, done_at = Map<Int, Duration>(), done_count = 0
    for index, arrival in arrivals {
      arrived_at += 4s * arrival.gap

      // Only a server that has caught up forgets.
      if free_at < arrived_at { done_at.retain((_, then) => arrived_at - then < 30s) }
      turn = max(arrived_at, free_at)
      free_at = turn + work_time
      is_repeat = done_at.has(arrival.id)
      if not is_repeat {
        done_at[arrival.id] = turn
        done_count += 1
      }

      expect replies[index].id == arrival.id and replies[index].time_ms == done_count
      expect (replies[index].repeat == true) == is_repeat
    }
  })
}

test "copies that wait for a slow server go as in a plain model" (arrivals: Arrivals) {
  expect_queue_as_modeled(arrivals)
}

test "a copy that came before its command's turn is a repeat, until the server has caught up" {
  ids: List<Id> = [0, 1, 0, 0, 0, 0, 0, 1]
  expect_queue_as_modeled(ids.map(id => Arrival { id, gap: 0 }) + [Arrival { id: 1, gap: 9 }; 2])
}
