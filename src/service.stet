// Carries out requests on the room that all callers share. Each runs on a draft of the state, so
// one that's refused or panics changes nothing.
import addr
import json
import shared_state { SharedState, Visitor }
import tasks
import ./recent { Recent, Sent }
import ./reply { Reply }
import ./request { Command }
import ./room { Room, UnknownLamp }
import ./scenes { SceneRefusal }

pub shared port Shared = SharedState<State>

// `synced_at` is the real time that the room has caught up with. It's none for a manual clock.
pub type State { room: Room, synced_at: MonotonicTime?, recent: Recent = Recent.new() }

pub fn new(take room: Room, has_manual_clock: Bool) -> SharedState<State> {
  state = State { room, synced_at: if has_manual_clock { none } else { Clock.monotonic() } }
  shared_state.new(state, State.visit_tables)
}

fn State.visit_tables(edit self, edit visitor: Visitor) {
  @room.scenes.visit_tables(edit visitor)
  @recent.visit_tables(edit visitor)
}

// Runs until it's canceled. Without it, the first request after a quiet night would have to wait
// while the whole night was simulated.
pub fn keep_time() {
  while tasks.sleep(1s) is :woke {
    shared_state.change(Shared, (state, _) => state.catch_up(Clock.monotonic()))
  }
}

// Returns the reply to a datagram. Only requests get one, since two servers that replied to each
// other's errors would never stop.
pub fn respond(sender: addr.Endpoint, datagram: [u8]) -> Text? {
  (id, answer) = match request.parse(datagram) {
    :valid(id, command) => (id, run(id, command, Sent { sender, datagram }))
    :invalid(id, reason) => (id, reply.problem(:bad_request, reason))
    :not_a_request => return none
  }

  json.encode(Reply { ..answer, id })
}

// A repeat isn't carried out, and is told how things stand now.
fn run(id: Int?, command: Command, sent: Sent) -> Reply {
  shared_state.change(Shared, (state, _) => {
    now = Clock.monotonic()
    state.catch_up(now)
    is_repeat = id is not none and not command.is_query() and not state.recent.add(sent, now)
    if not is_repeat { apply(edit state.room, command) }
    describe(state.room, command)
  }) catch refusal {
    match refusal {
      UnknownLamp(unknown) => reply.unknown_lamp(unknown)
      SceneRefusal(reason) => reply.scene_refused(reason)
    }
  }
}

// What's left of a millisecond is kept for next time, or frequent requests would slow the clock.
fn State.catch_up(edit self, now: MonotonicTime) {
  since = @synced_at else return
  ms = (now - since).ms()
  @room.advance(ms)
  @synced_at = since + Duration.from_ms(ms)
}

fn apply(edit room: Room, command: Command) {
  match command {
    :status(_) | :list_scenes => {}
    :set(light) => room.set(light.lamps, light.change(), light.fade_ms)
    :save_scene(scene) => room.save_scene(scene.name, scene.lamps)
    :recall_scene(scene) => room.recall_scene(scene.name, scene.fade_ms)
    :delete_scene(scene) => room.scenes.delete(scene.name)
    :advance(span) => room.advance(span.ms)
    :ambient(air) => room.ambient = air.ambient()
    :age(age) => room.set_age(age.lamps, age.hours)
  }
}

// Reports on the part of the room that a command is about.
fn describe(room: Room, command: Command) -> Reply {
  claim succeeds == room.has_all(command.reported_lamps())
  claim if succeeds { answers(result, command, room) }

  match command {
    :status(selection) => reply.lamps(room, room.select(selection.lamps))
    :set(light) => reply.lamps(room, room.select(light.lamps))
    :age(age) => reply.lamps(room, room.select(age.lamps))
    :list_scenes | :save_scene(_) | :delete_scene(_) => Reply { scenes: room.scenes.names() }
    :recall_scene(_) | :advance(_) | :ambient(_) => reply.lamps(room, room.select(none))
  }
}

// Whether a command that's about lamps is told the truth of just those that it chose.
spec fn answers(answer: Reply, command: Command, real: Room) -> Bool {
  if command is :list_scenes | :save_scene(_) | :delete_scene(_) { return answer.ok }
  reports = answer.lamps else return false
  answer.ok and answer.tells_of(real) and every number: Int {
    reports.map(report => report.lamp).has(number)
      == (real.has_lamp(number) and room.is_chosen(command.reported_lamps(), number))
  }
}
