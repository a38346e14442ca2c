// One lamp: what it was asked for, the state of its hardware, and the light that results.
part proofs/lamp

import random
import ./balance
import ./color { Color }
import ./dimmer { Limit, Solution }
import ./drive { Drive }
import ./emitter { Emitter, Grade, Strengths }
import ./fade { Fade, FadeMs }
import ./gamut
import ./heat { Ambient, Housing, Temperature }
import ./setting { Change, Setting, full_brightness }
import ./startup { Startup }
import ./wear { Age, Hours, Wear }

// `last_return_ms` is the room's time when the power last returned, if it ever has.
pub type Lamp {
  grades: [Grade; 5],
  wear: [Wear; 5] = [Wear.after(0); 5],
  housing: Housing = Housing.new(),
  pub readonly fade: Fade = Fade.at_rest(setting.initial),
  pub readonly has_power: Bool = true,
  pub readonly startup: Startup = startup.factory,
  last_return_ms: Size? = none,
}

// What a lamp is actually producing. `brightness` is on the scale of a Setting's.
pub data Light {
  drive: Drive,
  color: Color?,
  brightness: Int,
  millilumens: Int,
  is_approximated: Bool,
  limit: Limit?,
}

// What a command tells each of the lamps that it chooses.
pub type Instruction =
  | set(change: Change, fade_ms: FadeMs)
  | set_startup(Startup)
  | set_age(Hours)
  | switch_power(on: Bool)

pub fn Lamp.new(edit rng: random.Rng) -> Lamp {
  Lamp { grades: emitter.tabulate(_ => emitter.random_grade(edit rng)) }
}

// Its color is that of `setting.initial`, written out so that a change to it can't go unnoticed.
pub spec fn Lamp.is_new(self) -> Bool {
  @has_power
    and @requested() == Setting { color: Color { x: 4599, y: 4106 }, brightness: 0 }
    and @fade.remaining_ms() == 0
    and @temperature() == 2500
    and Emitter.all.all(each => @age_hours(each) == 0)
    and @startup == startup.factory
    and @last_return_ms is none
}

// Without power, this stays as it was when the power went.
pub fn Lamp.requested(self) -> Setting { @fade.target() }

pub fn Lamp.follow(edit self, instruction: Instruction, now_ms: Size) {
  claim @has_followed(old self, instruction, now_ms)

  match instruction {
    :set(change, fade_ms) => @request(change, fade_ms)
    :set_startup(wanted) => @set_startup(wanted)
    :set_age(hours) => @set_age(hours)
    :switch_power(on) => @switch_power(on, now_ms)
  }
}

// Whether this is `before`, just after that instruction. An offline lamp misses a set and a
// startup, but it can be aged and switched.
pub spec fn Lamp.has_followed(self, before: Lamp, instruction: Instruction, now_ms: Size) -> Bool {
  match instruction {
    :set(_, _) | :set_startup(_) if not before.has_power => self == before
    :set(change, fade_ms) => @has_obeyed(before, change, fade_ms)
    :set_startup(wanted) => self == Lamp { ..before, startup: wanted }
    :set_age(hours) => @is_aged(before, hours)
    :switch_power(on) => @is_switched(before, on, now_ms)
  }
}

pub fn Lamp.request(edit self, change: Change, fade_ms: FadeMs) {
  claim never panics
  claim if old @has_power { @requested() == (old self).requested().changed_by(change) }

  // Starting a fade never causes a jump, even in the middle of another.
  claim fade_ms == 0 or @light().drive == (old self).light().drive
  claim if old @has_power { @has_obeyed(old self, change, fade_ms) } else { self == old self }

  if not @has_power { return }
  @fade.redirect(change, fade_ms)
}

// Whether this is `before`, just after it was asked for `change`. Its drive levels may only have
// moved if that was a direct command for something new.
pub spec fn Lamp.has_obeyed(self, before: Lamp, change: Change, fade_ms: FadeMs) -> Bool {
  opaque

  @requested() == before.requested().changed_by(change)
    and @fade.arrives_in(change, fade_ms)
    and @fade.keeps_course(before.fade, change)
    and self == Lamp { ..before, fade: @fade }
    and ((fade_ms == 0 and not before.has_reached(change))
      or @light().drive == before.light().drive)
}

// Whether each part that `change` names has ended a fade to just that value.
pub spec fn Lamp.has_reached(self, change: Change) -> Bool {
  @fade.arrives_in(change, 0) and @requested().changed_by(change) == @requested()
}

fn Lamp.set_startup(edit self, wanted: Startup) {
  if @has_power { @startup = wanted }
}

fn Lamp.switch_power(edit self, on: Bool, now_ms: Size) {
  claim never panics
  claim @is_switched(old self, on, now_ms)

  if on == @has_power { return }
  if on { @restore_power(now_ms) } else { @cut_power() }
}

// Whether this is `before`, just after its power was switched. It has the same temperature, age and
// startup.
spec fn Lamp.is_switched(self, before: Lamp, on: Bool, now_ms: Size) -> Bool {
  opaque

  if on == before.has_power { return self == before }
  if not on {
    return self == Lamp { ..before, has_power: false, fade: @fade }
      and @requested() == before.requested()
      and @fade.remaining_ms() == 0
  }

  used = startup.choose(before.startup, before.last_return_ms, now_ms)
  self == Lamp { ..before, has_power: true, last_return_ms: now_ms, fade: @fade }
    and @fade.rises_from_dark(before.requested().changed_by(used.change), used.fade_ms)
}

// Whether they have the same power, and would come back from a cut in the same way.
pub spec fn Lamp.has_power_and_startup_of(self, other: Lamp) -> Bool {
  @has_power == other.has_power
    and @startup == other.startup
    and @last_return_ms == other.last_return_ms
}

fn Lamp.cut_power(edit self) {
  @has_power = false
  @fade = Fade.at_rest(@requested())
}

fn Lamp.restore_power(edit self, now_ms: Size) {
  used = startup.choose(@startup, @last_return_ms, now_ms)
  wanted = used.target(@requested())
  @has_power = true
  @last_return_ms = now_ms
  @fade = Fade.at_rest(Setting { ..wanted, brightness: 0 })
  @fade.redirect(wanted.as_change(), used.fade_ms)
}

pub fn Lamp.advance_fade(edit self, ms: Size) {
  claim @requested() == (old self).requested()
  claim self == Lamp { ..old self, fade: (old @fade).after(ms) }
  claim @fade.remaining_ms() == max((old @fade).remaining_ms() - ms, 0)

  @fade.advance(ms)
}

pub fn Lamp.temperature(self) -> Temperature { @housing.temperature() }

pub fn Lamp.age_hours(self, of: Emitter) -> Age {
  claim every index, each in Emitter.all { each != of or result == @wear[index].hours() }

  @wear[Int(of)].hours()
}

fn Lamp.set_age(edit self, hours: Hours) { @wear = [Wear.after(hours); 5] }

// Whether this is `before`, with every emitter made that old.
spec fn Lamp.is_aged(self, before: Lamp, hours: Hours) -> Bool {
  Emitter.all.all(each => @age_hours(each) == hours) and self == Lamp { ..before, wear: @wear }
}

// Runs the hardware for `heat.tick_ms`.
pub fn Lamp.tick(edit self, ambient: Ambient) {
  claim never panics
  claim self == Lamp { ..old self, wear: @wear, housing: @housing }
  claim @has_power or @wear == old @wear

  driven = @solve().drive
  for each in Emitter.all {
    @wear[Int(each)].tick(driven.level(each), @housing.temperature())
  }

  @housing.tick(driven.milliwatts(), ambient)
}

pub fn Lamp.light(self) -> Light {
  spec reached = @aim()
  spec rating = dimmer.rated_millilumens(reached.color)
  claim never panics
  claim if not gamut.is_reachable(@requested().color) { result.is_approximated }
  claim result.drive == @solve().drive
  claim balance.makes(result.drive, gamut.nearest(reached.color), @strengths(), 2)

  // An offline lamp gives no light and draws no power.
  claim if not @has_power {
    result.drive == drive.dark and result.millilumens == 0 and result.drive.milliwatts() == 0
  }

  // An overheating or worn lamp gives up brightness, and never color.
  claim if result.limit is not none or reached.brightness >= 3000 {
    result.color is some(seen)
      and color.distance_squared(seen, gamut.nearest(reached.color)) <= 10 * 10
  }

  // A reachable color is approximated only if it's too dim to mix, and really is off.
  claim if gamut.is_reachable(@requested().color) {
    result.is_approximated
      == (result.color is some(seen) and color.distance_squared(seen, reached.color) > 10 * 10)
  }

  claim if gamut.is_reachable(@requested().color) and gamut.is_reachable(reached.color) {
    if result.is_approximated { result.limit is none and 0 < reached.brightness < 3000 }
  }

  // The light is measured from the drive levels, and not copied from the request.
  claim result.color == result.drive.color(@strengths())
  claim result.millilumens == result.drive.millilumens(@strengths())
  claim 2 * (result.brightness * rating - result.millilumens * 10_000).abs() <= rating

  // It's as bright as asked, unless it reports a limit that it has really met.
  claim result.millilumens <= dimmer.asked_millilumens(reached) + 1
  claim result.brightness <= reached.brightness
  claim match result.limit {
    none => result.millilumens >= dimmer.asked_millilumens(reached) - 100
      and result.brightness >= reached.brightness - 35
    some(:heat) =>
      @temperature() > 7000 and result.drive.milliwatts() >= (9000 - @temperature()) * 10 - 1
    some(:emitters) => result.drive.levels.has(drive.full_level)
      and balance.is_brightest(result.drive, gamut.nearest(reached.color), @strengths())
  }

  aim = @aim()
  solution = @solve()
  made = solution.drive.color(@strengths())
  millilumens = solution.drive.millilumens(@strengths())
  rated = dimmer.rated_millilumens(aim.color)

  // Close to darkness, whole drive levels are too coarse to mix even a reachable color.
  is_off_color = made is some(seen) and not color.look_alike(seen, aim.color)
  Light {
    drive: solution.drive,
    color: made,
    brightness: (millilumens * full_brightness + rated / 2) / rated,
    millilumens,
    is_approximated: is_off_color or not gamut.is_reachable(@requested().color),
    limit: solution.limit,
  }
}

// The setting that the lamp should be giving now.
fn Lamp.aim(self) -> Setting {
  claim if @has_power { result == @fade.current() } else { result.brightness == 0 }

  if @has_power { @fade.current() } else { Setting { ..@requested(), brightness: 0 } }
}

// No drive levels are stored, so they can't depend on how the lamp came to its setting.
fn Lamp.solve(self) -> Solution { dimmer.solve(@aim(), @strengths(), @temperature()) }

fn Lamp.strengths(self) -> Strengths {
  emitter.tabulate(each => each.strength(@grades[Int(each)], @temperature(), @age_hours(each)))
}
