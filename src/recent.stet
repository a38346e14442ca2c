// The commands that were carried out lately. The network may deliver a datagram twice, and a caller
// sends one again when its reply is lost. Neither should restart a fade or undo a later command.
import addr
import shared_state { Queue, Table, Visitor }

const kept_for = 30s

// The most that the remembered datagrams may add up to.
const max_bytes = 16_777_216

// There's no room to remember a command, so it mustn't be carried out.
pub data Busy {}

// The whole datagram counts, so a caller that reuses an id for another command is still obeyed.
pub data Sent { sender: addr.Endpoint, datagram: List<u8> }

// `in_order` has the keys of `times`, oldest first, and `bytes` is the length of their datagrams.
// `counted` lists them again for the prover, which needs a list to add up. It isn't in the build.
pub type Recent {
  times: Table<Sent, MonotonicTime> = Table(),
  in_order: Queue<Sent> = Queue(),
  pub readonly bytes: Size = 0,
  counted: ProofOnly<List<Sent>> = proof_only([]),
}
  // The count is of just the commands that are remembered, once each.
  claim @bytes == @counted.sum(sent => sent.datagram.size)
  claim every sent: Sent {
    @counted.count(each => each == sent) == Int(@times.has(sent))
  }
  claim @bytes <= 16_777_216

pub fn Recent.new() -> Recent { Recent {} }

pub fn Recent.visit_tables(edit self, edit visitor: Visitor) {
  @times.visit(edit visitor)
  @in_order.visit(edit visitor)
}

// When the command was carried out, if it's still remembered.
pub spec fn Recent.time_of(self, sent: Sent) -> MonotonicTime? { @times.get(sent) }

spec fn Recent.is_fresh(self, sent: Sent, now: MonotonicTime) -> Bool {
  @time_of(sent) is some(time) and now - time < 30s
}

// Whether it still has each command that `before` had.
pub spec fn Recent.keeps_all(self, before: Recent) -> Bool {
  every sent: Sent {
    if before.time_of(sent) is not none { @time_of(sent) == before.time_of(sent) }
  }
}

pub spec fn Recent.has_room_for(self, sent: Sent) -> Bool {
  @bytes + sent.datagram.size <= 16_777_216
}

// Remembers a command. Returns false if it's a repeat. It refuses a new one rather than forget
// another early.
pub fn Recent.add(edit self, sent: Sent, now: MonotonicTime) -> Bool fails Busy {
  claim if (old self).time_of(sent) is not none { succeeds and not result }
  claim if succeeds and (old self).time_of(sent) is none { result }
  claim if succeeds {
    @time_of(sent) == if result { now } else { (old self).time_of(sent) }
  }

  claim if fails { @time_of(sent) is none and not @has_room_for(sent) }
  claim every other: Sent {
    other == sent or @time_of(other) == (old self).time_of(other)
  }

  if @times.has(sent) { return false }
  if @bytes + sent.datagram.size > max_bytes { fail Busy {} }
  @times.put(sent, now)
  @in_order.push_back(sent)
  @bytes += sent.datagram.size
  @counted = proof_only(@counted + [sent])
  true
}

// When the oldest command's 30 seconds are up.
pub fn Recent.next_expiry(self) -> MonotonicTime? { @times.at(try @in_order.first()) + kept_for }

// Forgets the commands whose 30 seconds were up at a time when no copy was waiting.
pub fn Recent.forget_old(edit self, caught_up_at: MonotonicTime) {
  claim every sent: Sent {
    @time_of(sent) == (old self).time_of(sent)
      or (@time_of(sent) is none and not (old self).is_fresh(sent, caught_up_at))
  }

  while @in_order.first() is some(oldest) and caught_up_at - @times.at(oldest) >= kept_for {
    @forget_oldest()
  }
}

fn Recent.forget_oldest(edit self) {
  proved require @in_order.first() is some(oldest) and @times.has(oldest)
  claim every sent: Sent {
    @time_of(sent) == if (old @in_order).first() == sent { none } else { (old self).time_of(sent) }
  }

  oldest = @in_order.pop_front() else panic("there's a command to forget")
  @times.remove(oldest)
  @bytes -= oldest.datagram.size
  @counted = proof_only(@counted.without(@counted.find(oldest) else 0))
}
