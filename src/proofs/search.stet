// Why some pair of emitters balances any color, so that the search in `brightest` never fails.
//
// It's the argument of the dual simplex method. Each pair with the color on its left puts a ceiling
// on the light. If a pair can't balance the color, then turning its line about one of the two, as
// far as the next emitter, gives a lower ceiling. That can't go on for ever.
part of mixer

// It's positive for an emitter that's left of the pair's line.
spec fn Problem.side(self, of: Emitter) -> Int { turn(@first.color, @second.color, of.color) }

// An emitter's strength if it's one of those that are driven in full, and otherwise 0.
spec fn Problem.lit_strength(self, of: Emitter) -> Int {
  if @side(of) > 0 { @strengths[Int(of)] } else { 0 }
}

// How much of the first emitter it takes to balance another, times the determinant.
spec fn Problem.first_share(self, other: Emitter) -> Int {
  @lit_strength(other) * turn(@second.color, other.color, @wanted)
}

spec fn Problem.second_share(self, other: Emitter) -> Int {
  @lit_strength(other) * turn(other.color, @first.color, @wanted)
}

spec fn Problem.first_needed(self) -> Int { Emitter.all.sum(other => @first_share(other)) }
spec fn Problem.second_needed(self) -> Int { Emitter.all.sum(other => @second_share(other)) }

spec fn Problem.available(self, of: Emitter) -> Int { @strengths[Int(of)] * @determinant() }

spec fn Problem.is_solvable(self) -> Bool {
  @determinant() > 0
    and 0 <= @first_needed() <= @available(@first)
    and 0 <= @second_needed() <= @available(@second)
}

// The moment about `line` of the emitters that this pair drives in full.
spec fn Problem.moment_about(self, line: Problem) -> Int {
  Emitter.all.sum(each => @lit_strength(each) * line.side(each))
}

// The pair's ceiling is this over its determinant.
spec fn Problem.moment(self) -> Int {
  claim result >= 0

  @moment_about(self)
}

proof fn share_moment(problem: Problem, line: Problem, other: Emitter) {
  require line.wanted == problem.wanted
  claim problem.lit_strength(other) * line.side(other) * problem.determinant()
      + line.side(problem.first) * problem.first_share(other)
      + line.side(problem.second) * problem.second_share(other)
    == problem.lit_strength(other) * problem.side(other) * line.determinant()
}

// About any line, the balanced mix has the moment of its whole weight put at the wanted color.
proof fn mix_moment(problem: Problem, line: Problem) {
  require line.wanted == problem.wanted
  claim problem.moment_about(line) * problem.determinant()
      + line.side(problem.first) * problem.first_needed()
      + line.side(problem.second) * problem.second_needed()
    == problem.moment() * line.determinant()

  share_moment(problem, line, :red)
  share_moment(problem, line, :green)
  share_moment(problem, line, :blue)
  share_moment(problem, line, :warm_white)
  share_moment(problem, line, :cool_white)
}

spec fn Problem.with_pair(self, first: Emitter, second: Emitter) -> Problem {
  Problem { ..self, first, second }
}

// Whether `next` has this pair on the given sides of it, and no other emitter has crossed over.
spec fn Problem.turns_to(self, next: Problem, sides: (Int, Int)) -> Bool {
  next.side(@first).sign() == sides.0
    and next.side(@second).sign() == sides.1
    and Emitter.all.all(each => each == @first or each == @second or @keeps_side(next, each))
}

spec fn Problem.keeps_side(self, next: Problem, of: Emitter) -> Bool {
  if @side(of) > 0 { next.side(of) >= 0 } else { next.side(of) <= 0 }
}

// This is all that the argument needs to know of where the emitters are.
proof fn can_turn(problem: Problem, sides: (Int, Int)) {
  require problem.first != problem.second, sides.0.abs() + sides.1.abs() == 1
  claim Emitter.all.any(
    a => Emitter.all.any(b => problem.turns_to(problem.with_pair(a, b), sides))
  ) by {
    cases problem.first, problem.second
  }
}

// One of the pair has to go: to the dark side if less than none of it is needed, or to the lit side
// if more than all of it is.
spec fn Problem.next_sides(self) -> (Int, Int) {
  claim result.0.abs() + result.1.abs() == 1

  if @first_needed() < 0 { return (-1, 0) }
  if @first_needed() > @available(@first) { return (1, 0) }
  if @second_needed() < 0 { (0, -1) } else { (0, 1) }
}

proof fn turned_moment(problem: Problem, next: Problem, sides: (Int, Int)) {
  require problem.first != problem.second, next.strengths == problem.strengths
  require problem.turns_to(next, sides)
  claim next.moment()
    == problem.moment_about(next)
      + next.lit_strength(problem.first) * next.side(problem.first)
      + next.lit_strength(problem.second) * next.side(problem.second)

  prove every each: Emitter {
    each == problem.first
      or each == problem.second
      or next.lit_strength(each) * next.side(each) == problem.lit_strength(each) * next.side(each)
  }

  (after, before) = (next.moments_about(next), problem.moments_about(next))
  differ_in_two(after, before, problem.first, problem.second)
}

spec fn Problem.moments_about(self, line: Problem) -> [Int] {
  opaque

  claim result.size == 5 and result.sum() == @moment_about(line)
  claim every each: Emitter { result[Int(each)] == @lit_strength(each) * line.side(each) }

  Emitter.all.map(each => @lit_strength(each) * line.side(each))
}

proof fn differ_in_two(a: [Int], b: [Int], first: Emitter, second: Emitter) {
  require a.size == 5, b.size == 5, first != second
  require Emitter.all.all(each => each == first or each == second or a[Int(each)] == b[Int(each)])
  claim a.sum() - a[Int(first)] - a[Int(second)] == b.sum() - b[Int(first)] - b[Int(second)]
}

proof fn turning_lowers_ceiling(problem: Problem, next: Problem) {
  require problem.determinant() > 0, not problem.is_solvable()
  require next.wanted == problem.wanted, next.strengths == problem.strengths
  require problem.turns_to(next, problem.next_sides())
  claim next.moment() * problem.determinant() < problem.moment() * next.determinant()

  mix_moment(problem, next)
  turned_moment(problem, next, problem.next_sides())
  Problem { first, second, strengths, .. } = problem
  moving_gains(
    next.side(first),
    problem.first_needed(),
    strengths[Int(first)],
    next.lit_strength(first),
    problem.determinant(),
  )
  moving_gains(
    next.side(second),
    problem.second_needed(),
    strengths[Int(second)],
    next.lit_strength(second),
    problem.determinant(),
  )
}

proof fn moving_gains(side: Int, needed: Int, strength: Int, lit: Int, determinant: Int) {
  require lit == if side > 0 { strength } else { 0 }
  require side >= 0 or needed < 0, side <= 0 or needed > strength * determinant
  claim lit * side * determinant <= side * needed
  claim side == 0 or lit * side * determinant < side * needed
}

// The ceiling, in units so fine that a lower one is at least a whole unit lower.
spec fn ceiling(moment: Int, determinant: Int) -> Int {
  if determinant > 0 { moment * max_determinant * max_determinant / determinant } else { 0 }
}

const max_determinant = 2 * color.scale * color.scale

proof fn ceiling_falls(moment: Int, determinant: Int, next_moment: Int, next_determinant: Int) {
  require moment >= 0, next_moment >= 0, next_moment * determinant < moment * next_determinant
  require 0 < determinant <= max_determinant, next_determinant <= max_determinant
  claim next_determinant > 0
  claim 0 <= ceiling(next_moment, next_determinant) < ceiling(moment, determinant)

  unit = max_determinant * max_determinant
  lower = ceiling(next_moment, next_determinant)
  prove (lower + 1) * determinant * next_determinant <= moment * unit * next_determinant
}

spec fn has_solvable_pair(wanted: Color, strengths: Strengths) -> Bool {
  any first: Emitter {
    any second: Emitter { Problem { first, second, wanted, strengths }.is_solvable() }
  }
}

proof fn descend_from(problem: Problem) {
  require problem.determinant() > 0
  decreases ceiling(problem.moment(), problem.determinant())
  claim has_solvable_pair(problem.wanted, problem.strengths)

  if problem.is_solvable() { return }
  sides = problem.next_sides()
  can_turn(problem, sides)
  if Emitter.all.first_where(
    a => Emitter.all.any(b => problem.turns_to(problem.with_pair(a, b), sides))
  ) is some(a) {
    if Emitter.all.first_where(b => problem.turns_to(problem.with_pair(a, b), sides)) is some(b) {
      next = problem.with_pair(a, b)
      turning_lowers_ceiling(problem, next)
      ceiling_falls(problem.moment(), problem.determinant(), next.moment(), next.determinant())
      descend_from(next)
    }
  }
}

proof fn some_pair_is_solvable(wanted: Color, strengths: Strengths) {
  claim has_solvable_pair(wanted, strengths)

  start = Problem { first: :red, second: :green, wanted, strengths }
  if start.determinant() > 0 {
    descend_from(start)
  } else {
    other = start.with_pair(:green, :blue)
    descend_from(if other.determinant() > 0 { other } else { start.with_pair(:blue, :red) })
  }
}
