// Why a restated fade keeps its course: each command leaves it less than one part further behind.
part of fade

// However often a command is restated with the time that's left, up to ten times a second for a
// day, the fade stays within a last digit of where it would have been. This is here for its claim,
// and nothing calls it.
pub fn restating_keeps_course(
  before: Fade,
  change: Change,
  fade_ms: FadeMs,
  waits: [FadeMs],
) -> Bool {
  require waits.size <= 864_000
  claim result

  var fade = copy before
  fade.redirect(change, fade_ms)
  var restated = copy fade, left_ms = fade_ms, was_found_dark = false
  spec names_both = change.color is not none and change.brightness is not none
  proof if change.brightness is not none { follows_at_first(fade.brightness) }
  proof if change.color is not none {
    follows_at_first(fade.x_course())
    follows_at_first(fade.y_course())
  }

  for count, wait_ms in waits {
    invariant if change.brightness is some(wanted) {
      fade.brightness.target == position.of(wanted)
        and fade.brightness.remaining_ms == left_ms
        and follows(restated.brightness, fade.brightness, count)
    } else {
      restated.brightness == fade.brightness
        and (fade.brightness.remaining_ms == 0
          or fade.brightness_position() != fade.brightness.target)
    }

    invariant if names_both { fade.is_lit_or_in_color() }
    invariant if change.color is some(wanted) {
      fade.color.target == position.of_color(wanted)
        and fade.color.remaining_ms == left_ms
        and ((was_found_dark and not names_both) or restated.follows_color(fade, count))
    } else {
      was_found_dark
        or (restated.color == fade.color
          and (fade.color.remaining_ms == 0 or fade.color_position() != fade.color.target))
    }

    proof follows_on(restated.brightness, fade.brightness, count, wait_ms)
    proof follows_on(restated.x_course(), fade.x_course(), count, wait_ms)
    proof follows_on(restated.y_course(), fade.y_course(), count, wait_ms)
    proof dark_finds_color_arrived(restated, fade, count)
    spec earlier = restated
    was_found_dark = was_found_dark or restated.current().brightness == 0
    restated.redirect(change, left_ms)
    restated.advance(wait_ms)
    prove if change.color is not none and (names_both or not was_found_dark) {
      restated.x_course() == restarted(earlier.x_course(), wait_ms)
        and restated.y_course() == restarted(earlier.y_course(), wait_ms)
    }

    fade.advance(wait_ms)
    left_ms -= min(wait_ms, left_ms)
  }

  proof reads_alike(restated.brightness, fade.brightness, waits.size)
  proof reads_alike(restated.x_course(), fade.x_course(), waits.size)
  proof reads_alike(restated.y_course(), fade.y_course(), waits.size)

  // A dark lamp's color goes straight to its target. That can only cut a color's fade short if the
  // command doesn't name both parts.
  is_let_off = was_found_dark and (change.color is none or change.brightness is none)
  (got, expected) = (restated.current(), fade.current())
  prove got.color.x == now(restated.x_course()).reading
  prove got.color.y == now(restated.y_course()).reading
  prove expected.color.x == now(fade.x_course()).reading
  prove expected.color.y == now(fade.y_course()).reading
  prove (got.brightness - expected.brightness).abs() <= 1
  prove if change.color is none and not is_let_off { got.color == expected.color }
  prove if not is_let_off { (got.color.x - expected.color.x).abs() <= 1 }
  keeps_color =
    (got.color.x - expected.color.x).abs() <= 1 and (got.color.y - expected.color.y).abs() <= 1
  (got.brightness - expected.brightness).abs() <= 1 and (keeps_color or is_let_off)
}

// The color's course, a coordinate at a time.
spec fn Fade.x_course(self) -> Course<Position> { @color.of(@color.origin.x, @color.target.x) }
spec fn Fade.y_course(self) -> Course<Position> { @color.of(@color.origin.y, @color.target.y) }

spec fn Course.of(self, origin: Position, target: Position) -> Course<Position> {
  Course { origin, target, duration_ms: @duration_ms, remaining_ms: @remaining_ms }
}

spec fn now(course: Course<Position>) -> Position { course.between(course.origin, course.target) }

// Whether `restated` is on the way that `first` takes, and within `count` parts of its exact line.
spec fn follows(restated: Course<Position>, first: Course<Position>, count: Int) -> Bool {
  opaque

  (start, end) = (first.origin.in_parts(), first.target.in_parts())
  at = now(restated).in_parts()
  restated.target == first.target
    and restated.remaining_ms == first.remaining_ms
    and (first.remaining_ms == 0
      or ((start <= at < end or start >= at > end or start == at == end)
        and now(restated) == first.origin.moved(at - start)
        and is_near_line(at - end, start - end, first.remaining_ms, first.duration_ms, count)))
}

// Whether `left` is within `count` of the share `remaining / duration` of `whole`.
spec fn is_near_line(left: Int, whole: Int, remaining: Int, duration: Int, count: Int) -> Bool {
  (left * duration - whole * remaining).abs() <= count * duration
}

proof fn errors_add(
  whole: Int,
  duration: Int,
  left: Int,
  remaining: Int,
  next: Int,
  later: Int,
  count: Int,
) {
  require 0 <= later <= remaining <= duration, remaining > 0, count >= 0
  require is_near_line(left, whole, remaining, duration, count)
  require is_near_line(next, left, later, remaining, 1)
  claim is_near_line(next, whole, later, duration, count + 1)

  (before, added) = (left * duration - whole * remaining, next * remaining - left * later)

  // The new error is what this command added, plus the old one shrunk by `later / remaining`.
  prove (next * duration - whole * later) * remaining == added * duration + before * later
  prove (added * duration).abs() <= remaining * duration
  bounds_multiply(before, count * duration, later, remaining)
}

proof fn bounds_multiply(a: Int, max_a: Int, b: Int, max_b: Int) {
  require a.abs() <= max_a, 0 <= b <= max_b
  claim (a * b).abs() <= max_a * max_b
}

proof fn is_within_a_part(course: Course<Position>) {
  spec end = course.target.in_parts()
  claim is_near_line(
    now(course).in_parts() - end,
    course.origin.in_parts() - end,
    course.remaining_ms,
    course.duration_ms,
    1,
  )
}

proof fn both_near_line(a: Int, b: Int, whole: Int, remaining: Int, duration: Int, count: Int) {
  require duration > 0
  require is_near_line(a, whole, remaining, duration, count)
  require is_near_line(b, whole, remaining, duration, 1)
  claim (a - b).abs() <= count + 1
}

proof fn follows_at_first(first: Course<Position>) {
  require first.remaining_ms == first.duration_ms
  claim follows(first, first, 0)
}

spec fn restarted(course: Course<Position>, wait_ms: Int) -> Course<Position> {
  Course { ..waited(course, wait_ms), origin: now(course), duration_ms: course.remaining_ms }
}

spec fn waited(course: Course<Position>, wait_ms: Int) -> Course<Position> {
  Course { ..course, remaining_ms: (course.remaining_ms - wait_ms).clamp(0, course.remaining_ms) }
}

proof fn follows_on(
  restated: Course<Position>,
  first: Course<Position>,
  count: Int,
  wait_ms: FadeMs,
) {
  require count >= 0
  claim if follows(restated, first, count) {
    follows(restarted(restated, wait_ms), waited(first, wait_ms), count + 1)
  }

  if follows(restated, first, count) and wait_ms < first.remaining_ms {
    end = first.target.in_parts()
    is_within_a_part(restarted(restated, wait_ms))
    errors_add(
      first.origin.in_parts() - end,
      first.duration_ms,
      now(restated).in_parts() - end,
      first.remaining_ms,
      now(restarted(restated, wait_ms)).in_parts() - end,
      first.remaining_ms - wait_ms,
      count,
    )
  }
}

proof fn reads_alike(restated: Course<Position>, first: Course<Position>, count: Int) {
  require 0 <= count <= 864_000
  claim if follows(restated, first, count) {
    (now(restated).reading - now(first).reading).abs() <= 1
  }

  if follows(restated, first, count) and first.remaining_ms > 0 {
    end = first.target.in_parts()
    both_near_line(
      now(restated).in_parts() - end,
      now(first).in_parts() - end,
      first.origin.in_parts() - end,
      first.remaining_ms,
      first.duration_ms,
      count,
    )
  }
}

// Whether no command that names both parts can find the lamp dark before its color has arrived.
spec fn Fade.is_lit_or_in_color(self) -> Bool {
  @brightness.origin.reading > 0 or @color.origin == @color.target
}

spec fn Fade.follows_color(self, first: Fade, count: Int) -> Bool {
  follows(@x_course(), first.x_course(), count) and follows(@y_course(), first.y_course(), count)
}

proof fn dark_finds_color_arrived(restated: Fade, first: Fade, count: Int) {
  claim if restated.follows_color(first, count)
      and follows(restated.brightness, first.brightness, count)
      and first.is_lit_or_in_color()
      and first.color.remaining_ms == first.brightness.remaining_ms
      and restated.brightness_position().reading == 0 {
    restated.color_position() == first.color.target
  } by {
    unfold follows(restated.brightness, first.brightness, count)
    unfold follows(restated.x_course(), first.x_course(), count)
    unfold follows(restated.y_course(), first.y_course(), count)
  }
}
