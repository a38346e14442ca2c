// Which colors the emitters can mix. Heat and age change an emitter's strength and not its color,
// so this is the same for every lamp.
import ./balance { Blend }
import ./color { Color, Coordinate, distance_squared, turn }
import ./emitter { Emitter }

const red: Color = Emitter.red.color
const green: Color = Emitter.green.color
const blue: Color = Emitter.blue.color

// Both whites lie inside the triangle of the other three, so they add brightness but no colors.
pub fn is_reachable(wanted: Color) -> Bool {
  turn(red, green, wanted) >= 0 and turn(green, blue, wanted) >= 0 and turn(blue, red, wanted) >= 0
}

claim every each: Emitter { is_reachable(each.color) }

// No color that the emitters can blend is called unreachable.
pub proof fn blends_are_reachable(blend: Blend, made: Color) {
  require blend.weight() > 0, blend.makes(made)
  claim is_reachable(made)

  balance.blend_moment(blend, red, green, made)
  balance.blend_moment(blend, green, blue, made)
  balance.blend_moment(blend, blue, red, made)
}

// Returns the reachable color that's nearest on the xy diagram, give or take rounding.
pub fn nearest(wanted: Color) -> Color {
  claim never panics
  claim is_reachable(result)
  claim (result == wanted) == is_reachable(wanted)
  claim is_reachable(wanted) or stands_in(result, wanted)

  if is_reachable(wanted) { return wanted }
  for (start, end) in [(red, green), (green, blue), (blue, red)] {
    if foot_on_edge(wanted, start, end) is some(foot) { return foot }
  }

  nearer(wanted, nearer(wanted, red, green), blue)
}

// Where the perpendicular from `wanted` meets the edge. Returns none if it's inside that edge, or
// past either end.
fn foot_on_edge(wanted: Color, start: Color, end: Color) -> Color? {
  (run, rise) = (end.x - start.x, end.y - start.y)
  whole = distance_squared(start, end)
  along = (wanted.x - start.x) * run + (wanted.y - start.y) * rise
  if turn(start, end, wanted) >= 0 or along <= 0 or along >= whole { return none }

  // Rounding may leave that point just outside, so try each way of rounding it.
  var best: Color? = none
  for y in roundings(start.y, end.y, along, whole) {
    for x in roundings(start.x, end.x, along, whole) {
      candidate = Color { x, y }
      if is_reachable(candidate) { best = nearer(wanted, best else candidate, candidate) }
    }
  }

  best
}

// The coordinate that's `along / whole` of the way from `start` to `end`, rounded down and up.
fn roundings(start: Coordinate, end: Coordinate, along: Int, whole: Int) -> [Coordinate; 2] {
  require 0 < along < whole

  exact = start * (whole - along) + end * along
  [exact / whole, exact.ceil_div(whole)]
}

fn nearer(wanted: Color, first: Color, second: Color) -> Color {
  if distance_squared(second, wanted) < distance_squared(first, wanted) { second } else { first }
}

// Whether `found` is the triangle's nearest point to a color outside it. Its distance from that
// color would say too little, since a long stretch of an edge is all but equally far.
spec fn stands_in(found: Color, wanted: Color) -> Bool {
  [(red, green), (green, blue), (blue, red)].any(((start, end)) => {
    is_foot(found, wanted, start, end) or (found == start and is_beyond(wanted, start))
  })
}

// Whether `found` is where the perpendicular from `wanted` meets the edge, but for one unit in each
// coordinate.
spec fn is_foot(found: Color, wanted: Color, start: Color, end: Color) -> Bool {
  (run, rise) = (end.x - start.x, end.y - start.y)
  rounding = run.abs() + rise.abs()
  turn(start, end, wanted) < 0
    and turn(start, end, found).abs() <= rounding
    and ((wanted.x - found.x) * run + (wanted.y - found.y) * rise).abs() <= rounding
}

// Whether every way from `corner` into the triangle leads further from `wanted`.
spec fn is_beyond(wanted: Color, corner: Color) -> Bool {
  [red, green, blue].all(other => {
    (wanted.x - corner.x) * (other.x - corner.x) + (wanted.y - corner.y) * (other.y - corner.y) <= 0
  })
}
