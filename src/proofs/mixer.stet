// Why the levels that `balanced_by` finds make the wanted color.
part of mixer

// The part of `balanced_by`'s input that its loop doesn't change.
spec data Problem { first: Emitter, second: Emitter, wanted: Color, strengths: Strengths }

spec fn Problem.determinant(self) -> Int { turn(@first.color, @second.color, @wanted) }

spec fn Problem.offset(self, of: Emitter, axis: Axis) -> Int {
  balance.offset(of.color, @wanted, axis)
}

spec fn Problem.pull(self, mix: Drive, axis: Axis) -> Int {
  balance.pull(mix, @wanted, @strengths, axis)
}

// Whether these amounts of the two emitters, over the determinant, would exactly balance the mix.
spec fn Problem.cancels(
  self,
  mix: Drive,
  first_needed: Int,
  second_needed: Int,
  axis: Axis,
) -> Bool {
  needed = first_needed * @offset(@first, axis) + second_needed * @offset(@second, axis)
  @pull(mix, axis) * @determinant() + full_level * needed == 0
}

// Whether `after` is `before` with one more emitter turned on.
spec fn lights(before: Drive, after: Drive, lit: Emitter) -> Bool {
  before.level(lit) == 0
    and Emitter.all.all(each => each == lit or after.level(each) == before.level(each))
}

proof fn lighting_adds_pull(
  problem: Problem,
  before: Drive,
  after: Drive,
  lit: Emitter,
  axis: Axis,
) {
  require lights(before, after, lit)
  claim problem.pull(after, axis)
    == problem.pull(before, axis)
      + after.level(lit) * problem.strengths[Int(lit)] * problem.offset(lit, axis)
}

proof fn cramers_rule(a: Color, b: Color, c: Color, wanted: Color, axis: Axis) {
  claim turn(a, b, wanted) * balance.offset(c, wanted, axis)
      + turn(b, c, wanted) * balance.offset(a, wanted, axis)
      + turn(c, a, wanted) * balance.offset(b, wanted, axis)
    == 0
}

proof fn still_cancels(
  problem: Problem,
  before: Drive,
  after: Drive,
  lit: Emitter,
  first_needed: Int,
  second_needed: Int,
  axis: Axis,
) {
  require lights(before, after, lit), after.level(lit) == full_level
  require problem.cancels(before, first_needed, second_needed, axis)
  claim problem.cancels(
    after,
    first_needed
      + problem.strengths[Int(lit)] * turn(problem.second.color, lit.color, problem.wanted),
    second_needed
      + problem.strengths[Int(lit)] * turn(lit.color, problem.first.color, problem.wanted),
    axis,
  )

  lighting_adds_pull(problem, before, after, lit, axis)
  cramers_rule(problem.first.color, problem.second.color, lit.color, problem.wanted, axis)
  zeros_add(
    problem.pull(before, axis),
    (first_needed, second_needed),
    problem.strengths[Int(lit)],
    (
      turn(problem.second.color, lit.color, problem.wanted),
      turn(lit.color, problem.first.color, problem.wanted),
      problem.determinant(),
    ),
    (
      problem.offset(problem.first, axis),
      problem.offset(problem.second, axis),
      problem.offset(lit, axis),
    ),
  )
}

// The algebra of `still_cancels`. The tuples are for the first, the second and the lit emitter.
proof fn zeros_add(
  pull: Int,
  needed: (Int, Int),
  strength: Int,
  turns: (Int, Int, Int),
  offsets: (Int, Int, Int),
) {
  require pull * turns.2 + full_level * (needed.0 * offsets.0 + needed.1 * offsets.1) == 0
  require turns.0 * offsets.0 + turns.1 * offsets.1 + turns.2 * offsets.2 == 0
  claim (pull + full_level * strength * offsets.2) * turns.2 + full_level * (
    (needed.0 + strength * turns.0) * offsets.0 + (needed.1 + strength * turns.1) * offsets.1
  ) == 0
}

proof fn rounding_error(needed: Int, strength: Int, determinant: Int, level: Int, offset: Int) {
  require needed >= 0, strength > 0, determinant > 0
  require level == needed * full_level / (strength * determinant)
  claim (level * strength * offset * determinant - full_level * needed * offset).abs()
    <= determinant * (strength * offset).abs()
}

proof fn divide_bound(value: Int, most: Int, divisor: Int) {
  require divisor > 0, (value * divisor).abs() <= divisor * most
  claim value.abs() <= most
}

proof fn two_within_slack(problem: Problem, axis: Axis) {
  require problem.first != problem.second
  claim problem.step(problem.first, axis) + problem.step(problem.second, axis)
    <= balance.slack(problem.wanted, problem.strengths, axis)
}

// How far one drive level of an emitter moves the pull.
spec fn Problem.step(self, of: Emitter, axis: Axis) -> Int {
  balance.pull_per_level(of, @wanted, @strengths, axis).abs()
}

spec fn Problem.is_rounded(self, mix: Drive, of: Emitter, needed: Int) -> Bool {
  needed >= 0
    and @determinant() > 0
    and mix.level(of) == needed * full_level / (@strengths[Int(of)] * @determinant())
}

proof fn ends_balanced(
  problem: Problem,
  others: Drive,
  with_first: Drive,
  mix: Drive,
  first_needed: Int,
  second_needed: Int,
  axis: Axis,
) {
  require problem.cancels(others, first_needed, second_needed, axis),
    problem.first != problem.second
  require lights(others, with_first, problem.first), lights(with_first, mix, problem.second)
  require problem.is_rounded(with_first, problem.first, first_needed)
  require problem.is_rounded(mix, problem.second, second_needed)
  claim problem.pull(mix, axis).abs() <= balance.slack(problem.wanted, problem.strengths, axis)

  Problem { first, second, strengths, .. } = problem
  lighting_adds_pull(problem, others, with_first, first, axis)
  lighting_adds_pull(problem, with_first, mix, second, axis)
  rounding_error(
    first_needed,
    strengths[Int(first)],
    problem.determinant(),
    with_first.level(first),
    problem.offset(first, axis),
  )
  rounding_error(
    second_needed,
    strengths[Int(second)],
    problem.determinant(),
    mix.level(second),
    problem.offset(second, axis),
  )
  divide_bound(
    problem.pull(mix, axis),
    problem.step(first, axis) + problem.step(second, axis),
    problem.determinant(),
  )
  two_within_slack(problem, axis)
}
