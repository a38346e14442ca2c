// Carries out requests on the room that all callers share. Each runs on a draft of the state, so
// one that's refused or panics changes nothing.
import addr
import json
import shared_state { SharedState, Visitor }
import tasks
import ./recent { Busy, Recent, Sent }
import ./reply { Reply }
import ./request { Command }
import ./room { LampCount, LampOffline, Room, UnknownLamp }
import ./scenes { SceneRefusal }

pub shared port Shared = SharedState<State>

// `synced_at` is the real time that the room has caught up with. It's none for a manual clock.
// `recent` outlasts a reset, or a late copy from one test would be carried out in the next.
pub type State { room: Room, synced_at: MonotonicTime?, recent: Recent = Recent.new() }

pub fn new(take room: Room, has_manual_clock: Bool) -> SharedState<State> {
  state = State { room, synced_at: if has_manual_clock { none } else { Clock.monotonic() } }
  shared_state.new(state, State.visit_tables)
}

fn State.visit_tables(edit self, edit visitor: Visitor) {
  @room.scenes.visit_tables(edit visitor)
  @recent.visit_tables(edit visitor)
}

// Runs until it's canceled. Without it, the first request after a quiet night would have to wait
// while the whole night was simulated.
pub fn keep_time() {
  while tasks.sleep(1s) is :woke {
    shared_state.change(Shared, (state, _) => state.catch_up(Clock.monotonic()))
  }
}

pub fn next_expiry() -> MonotonicTime? {
  shared_state.read(Shared, state => state.recent.next_expiry())
}

// Every datagram that came before `caught_up_at` must have been dealt with.
pub fn forget_old(caught_up_at: MonotonicTime) {
  claim before Recent.forget_old(_, given) { given == caught_up_at }

  shared_state.change(Shared, (state, _) => state.recent.forget_old(caught_up_at))
}

// Returns the reply to a datagram. Only requests get one, since two servers that replied to each
// other's errors would never stop.
pub fn respond(sender: addr.Endpoint, datagram: [u8]) -> Text? {
  // No request gets round the test for a repeat.
  claim never uses apply except [State.carry_out]

  // That test gets the request as it was read, and from whom.
  claim before State.carry_out(_, given_id, given, sent, _) {
    sent == Sent { sender, datagram } and any request.parse(bytes) returned parsed {
      bytes == datagram and identical(parsed, :valid(given_id, given))
    }
  }

  // A refusal never has `repeat`, and any other reply has it just as that test decided.
  claim if result is some(text) {
    json.try_decode<Reply>(text) is some(told)
      and if told.ok {
        last State.carry_out returned decided and told.repeat == decided.repeat
      } else {
        told.repeat is none
      }
  }

  (id, answer) = match request.parse(datagram) {
    :valid(id, command) => (id, run(id, command, Sent { sender, datagram }))
    :invalid(id, reason) => (id, reply.problem(:bad_request, reason))
    :not_a_request => return none
  }

  json.encode(Reply { ..answer, id })
}

fn run(id: Int?, command: Command, sent: Sent) -> Reply {
  shared_state.change(Shared, (state, _) => {
    now = Clock.monotonic()
    state.catch_up(now)
    state.carry_out(id, command, sent, now)
  }) catch refusal {
    match refusal {
      Busy(_) => reply.busy()
      UnknownLamp(unknown) => reply.unknown_lamp(unknown)
      LampOffline(offline) => reply.lamp_offline(offline)
      SceneRefusal(reason) => reply.scene_refused(reason)
    }
  }
}

// A repeat isn't carried out. It's told so, and how things stand now.
fn State.carry_out(edit self, id: Int?, command: Command, sent: Sent, now: MonotonicTime) -> Reply {
  spec outcome = outcome_for(id, command, sent, old @recent)
  claim match outcome {
    :query => apply.calls.size == 1 and identical(@room, old @room)
    :repeat => apply.calls.size == 0 and identical(@room, old @room)
    :busy => apply.calls.size + describe.calls.size == 0
    :new => apply.calls.size == 1 and (id is none or @recent.time_of(sent) == now)
  }

  // It adds no refusal but `busy`, and a refusal leaves the room as it was.
  claim (Recent.add failed _) == (outcome is :busy)
  claim fails == (outcome is :busy or apply failed _ or describe failed _)
  claim if fails {
    identical(@room, old @room)
  } else {
    answers(result, command, @room)
      and result.repeat == if outcome is :repeat { true } else { none }
  }

  // Whatever the outcome, it applies no other command, forgets none, and leaves the clock alone.
  claim before apply(_, applied) { identical(applied, command) }
  claim @recent.keeps_all(old @recent) and @synced_at == old @synced_at

  is_repeat = id is not none and not command.is_query() and not @recent.add(sent, now)
  if not is_repeat { apply(edit @room, command) }
  Reply { ..describe(@room, command), repeat: if is_repeat { true } else { none } }
}

// What becomes of a request, for the claims above. `busy` is the refusal that comes before all
// others, since the room can only refuse what reaches it.
spec type Outcome = query | repeat | busy | new

spec fn outcome_for(id: Int?, command: Command, sent: Sent, recent: Recent) -> Outcome {
  if command is :status(_) | :list_scenes { return :query }
  if id is none { return :new }
  if recent.time_of(sent) is not none { return :repeat }
  if recent.has_room_for(sent) { :new } else { :busy }
}

fn State.catch_up(edit self, now: MonotonicTime) {
  since = @synced_at else return
  @room.follow_clock(now - since)
  @synced_at = now
}

fn apply(edit room: Room, command: Command) {
  claim succeeds == is_possible(command, old room)
  claim if fails { identical(room, old room) }
  claim is_passed_on(command) and has_just_its_effect(command, old room, room)

  // Starting a fade never causes a jump.
  claim if command is :set(light) and light.fade_ms > 0 { room.has_drives_of(old room) }
  claim if command is :recall_scene(scene) and scene.fade_ms > 0 { room.has_drives_of(old room) }

  match command {
    :status(_) | :list_scenes => {}
    :set(light) => room.instruct(light.lamps, :set(light.change(), light.fade_ms))
    :save_scene(scene) => room.save_scene(scene.name, scene.lamps)
    :recall_scene(scene) => room.recall_scene(scene.name, scene.fade_ms)
    :delete_scene(scene) => room.scenes.delete(scene.name)
    :advance(span) => room.advance(span.ms)
    :ambient(air) => room.ambient = air.ambient()
    :age(age) => room.instruct(age.lamps, :set_age(age.hours))
    :power(power) => room.instruct(power.lamps, :switch_power(power.on))
    :set_startup(given) => room.instruct(given.lamps, :set_startup(given.startup()))
    :reset => room = room.as_new()
  }
}

// A command is refused only for a lamp or a scene that isn't there, a scene of an offline lamp, or
// a scene too many.
spec fn is_possible(command: Command, real: Room) -> Bool {
  match command {
    :set(_) | :age(_) | :power(_) | :set_startup(_) => real.has_all(command.reported_lamps())
    :save_scene(scene) => real.has_all(scene.lamps)
      and real.has_power_in_all(scene.lamps)
      and real.scenes.can_save(scene.name)
    :recall_scene(scene) => real.scenes.find(scene.name) is not none
    :delete_scene(scene) => real.scenes.find(scene.name) is not none
    :status(_) | :list_scenes | :advance(_) | :ambient(_) | :reset => true
  }
}

// Whether the room was told just what the caller asked for, and nothing more. Each of these methods
// has claims of its own. The other commands' whole effect is given below.
spec fn is_passed_on(command: Command) -> Bool {
  told_count = Room.instruct.calls.size
    + Room.recall_scene.calls.size
    + Room.save_scene.calls.size
    + Room.advance.calls.size
    + Room.as_new.calls.size
  told_count <= 1 and match command {
    :set(light) => Room.instruct(_, light.lamps, :set(light.change(), light.fade_ms)) called
    :age(age) => Room.instruct(_, age.lamps, :set_age(age.hours)) called
    :power(power) => Room.instruct(_, power.lamps, :switch_power(power.on)) called
    :set_startup(given) => Room.instruct(_, given.lamps, :set_startup(given.startup())) called
    :recall_scene(scene) => Room.recall_scene(_, scene.name, scene.fade_ms) called
    :save_scene(scene) => Room.save_scene(_, scene.name, scene.lamps) called
    :advance(span) => Room.advance(_, span.ms) called
    :status(_) | :list_scenes | :delete_scene(_) | :ambient(_) | :reset => true
  }
}

// Whether a command has changed only its own part of the room.
spec fn has_just_its_effect(command: Command, before: Room, after: Room) -> Bool {
  match command {
    :status(_) | :list_scenes => identical(after, before)
    :set(_) | :recall_scene(_) | :age(_) | :power(_) | :set_startup(_) =>
      after.differs_only_in_lamps(before)
    :save_scene(scene) => after.differs_only_in_scene(before, scene.name)
    :delete_scene(scene) =>
      after.differs_only_in_scene(before, scene.name) and after.scenes.find(scene.name) is none
    :advance(span) => after.is_later_by(before, span.ms)
    :ambient(air) => after.has_new_air(before, air.ambient())
    :reset => identical(after, before.as_new())
  }
}

// Reports on the part of the room that a command is about.
fn describe(room: Room, command: Command) -> Reply {
  claim succeeds == room.has_all(command.reported_lamps())
  claim if succeeds { answers(result, command, room) }

  match command {
    :status(selection) => reply.lamps(room, room.select(selection.lamps))
    :set(light) => reply.lamps(room, room.select(light.lamps))
    :age(age) => reply.lamps(room, room.select(age.lamps))
    :power(power) => reply.lamps(room, room.select(power.lamps))
    :set_startup(given) => reply.lamps(room, room.select(given.lamps))
    :list_scenes | :save_scene(_) | :delete_scene(_) => Reply { scenes: room.scenes.names() }
    :recall_scene(_) | :advance(_) | :ambient(_) | :reset => reply.lamps(room, room.select(none))
  }
}

// Whether a command that's about lamps is told the truth of just those that it chose.
spec fn answers(answer: Reply, command: Command, real: Room) -> Bool {
  if command is :list_scenes | :save_scene(_) | :delete_scene(_) { return answer.ok }
  reports = answer.lamps else return false
  answer.ok and answer.tells_of(real) and every number: Int {
    reports.map(report => report.lamp).has(number)
      == (real.has_lamp(number) and room.is_chosen(command.reported_lamps(), number))
  }
}
