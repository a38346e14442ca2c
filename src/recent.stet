// The commands that were carried out lately. The network may deliver a datagram twice, and a caller
// sends one again when its reply is lost. Neither should restart a fade or undo a later command.
import addr
import shared_state { Queue, Table, Visitor }

const kept_for = 30s
const max_kept = 4096

// The whole datagram counts, so a caller that reuses an id for another command is still obeyed.
pub data Sent { sender: addr.Endpoint, datagram: List<u8> }

// `in_order` has the keys of `times`, oldest first.
pub type Recent { times: Table<Sent, MonotonicTime> = Table(), in_order: Queue<Sent> = Queue() }

pub fn Recent.new() -> Recent { Recent {} }

pub fn Recent.visit_tables(edit self, edit visitor: Visitor) {
  @times.visit(edit visitor)
  @in_order.visit(edit visitor)
}

// When the command was carried out, if it's still remembered.
pub spec fn Recent.time_of(self, sent: Sent) -> MonotonicTime? { @times.get(sent) }

pub spec fn Recent.is_fresh(self, sent: Sent, now: MonotonicTime) -> Bool {
  @time_of(sent) is some(time) and now - time < 30s
}

// Whether it still has each command that `before` had from the last 30 seconds.
pub spec fn Recent.keeps_fresh(self, before: Recent, now: MonotonicTime) -> Bool {
  every sent: Sent {
    if before.is_fresh(sent, now) { @time_of(sent) == before.time_of(sent) }
  }
}

// Remembers a command. Returns false if it's a repeat.
pub fn Recent.add(edit self, sent: Sent, now: MonotonicTime) -> Bool {
  claim if (old self).is_fresh(sent, now) { not result }
  claim if (old self).time_of(sent) is none { result }
  claim @time_of(sent) == if result { now } else { (old self).time_of(sent) }
  claim @keeps_fresh(old self, now)
  claim every other: Sent {
    other == sent or @time_of(other) is none or @time_of(other) == (old self).time_of(other)
  }

  while @in_order.first() is some(oldest) and now - @times.at(oldest) >= kept_for {
    invariant @times.size() <= (old @times).size()
    invariant every other: Sent {
      @time_of(other) == (old self).time_of(other)
        or (@time_of(other) is none and not (old self).is_fresh(other, now))
    }

    @forget_oldest()
  }

  if @times.has(sent) { return false }
  if @times.size() >= max_kept { @forget_oldest() }
  @times.put(sent, now)
  @in_order.push_back(sent)
  true
}

fn Recent.forget_oldest(edit self) {
  claim @times.size() <= (old @times).size()
  claim every sent: Sent {
    @time_of(sent) == if (old @in_order).first() == sent { none } else { (old self).time_of(sent) }
  }

  oldest = @in_order.pop_front() else panic("there's a command to forget")
  @times.remove(oldest)
}
