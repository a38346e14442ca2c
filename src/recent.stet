// The commands that were carried out lately. The network may deliver a datagram twice, and a caller
// sends one again when its reply is lost. Neither should restart a fade or undo a later command.
import addr
import shared_state { Queue, Table, Visitor }

const kept_for = 30s
const max_kept = 4096

// The whole datagram counts, so a caller that reuses an id for another command is still obeyed.
pub data Sent { sender: addr.Endpoint, datagram: List<u8> }

// `in_order` has the keys of `times`, oldest first.
pub type Recent { times: Table<Sent, MonotonicTime> = Table(), in_order: Queue<Sent> = Queue() }

pub fn Recent.new() -> Recent { Recent {} }

pub fn Recent.visit_tables(edit self, edit visitor: Visitor) {
  @times.visit(edit visitor)
  @in_order.visit(edit visitor)
}

// Remembers a command. Returns false if it's a repeat.
pub fn Recent.add(edit self, sent: Sent, now: MonotonicTime) -> Bool {
  while @in_order.first() is some(oldest) and now - @times.at(oldest) >= kept_for {
    @forget_oldest()
  }

  if @times.has(sent) { return false }
  if @times.size() >= max_kept { @forget_oldest() }
  @times.put(sent, now)
  @in_order.push_back(sent)
  true
}

fn Recent.forget_oldest(edit self) {
  oldest = @in_order.pop_front() else panic("there's a command to forget")
  @times.remove(oldest)
}
