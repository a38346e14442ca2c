// Why the mix that `balanced_by` finds is the brightest: no blend of the color gets over the pair's
// ceiling, and the mix is only rounding short of it.
part of mixer

proof fn ends_brightest(problem: Problem, others: Drive, with_first: Drive, mix: Drive) {
  require Emitter.all.all(each => others.level(each) == problem.fixed_level(each))
  require lights(others, with_first, problem.first), lights(with_first, mix, problem.second)
  require problem.is_rounded(with_first, problem.first, problem.first_needed())
  require problem.is_rounded(mix, problem.second, problem.second_needed())
  claim balance.is_brightest(mix, problem.wanted, problem.strengths)

  Problem { first, second, wanted, strengths } = problem
  exact_mix_meets_ceiling(problem, others)
  rounding_up_is_enough(problem, others, with_first, first, problem.first_needed())

  // The second of the pair is rounded down too.
  rounding_up_is_enough(problem, with_first, mix, second, problem.second_needed())
  most = balance.weight(mix, strengths) + strengths[Int(first)] + strengths[Int(second)]
  none_outshines(problem, mix, most)
}

spec fn Problem.fixed_level(self, of: Emitter) -> Int {
  if @side(of) > 0 { full_level } else { 0 }
}

proof fn exact_mix_meets_ceiling(problem: Problem, others: Drive) {
  require Emitter.all.all(each => others.level(each) == problem.fixed_level(each))
  claim balance.weight(others, problem.strengths) * problem.determinant()
      + full_level * (problem.first_needed() + problem.second_needed())
    == full_level * problem.moment()

  shares_add_up(problem, others, :red)
  shares_add_up(problem, others, :green)
  shares_add_up(problem, others, :blue)
  shares_add_up(problem, others, :warm_white)
  shares_add_up(problem, others, :cool_white)
}

proof fn shares_add_up(problem: Problem, others: Drive, of: Emitter) {
  require others.level(of) == problem.fixed_level(of)
  claim others.level(of) * problem.strengths[Int(of)] * problem.determinant()
      + full_level * (problem.first_share(of) + problem.second_share(of))
    == full_level * problem.lit_strength(of) * problem.side(of)
}

proof fn rounding_up_is_enough(
  problem: Problem,
  before: Drive,
  after: Drive,
  lit: Emitter,
  needed: Int,
) {
  require lights(before, after, lit), problem.is_rounded(after, lit, needed)
  claim (balance.weight(after, problem.strengths) + problem.strengths[Int(lit)])
      * problem.determinant()
    >= balance.weight(before, problem.strengths) * problem.determinant() + full_level * needed

  strength = problem.strengths[Int(lit)]
  weights = (balance.weight(before, problem.strengths), balance.weight(after, problem.strengths))
  prove weights.1 == weights.0 + after.level(lit) * strength
}

proof fn none_outshines(problem: Problem, mix: Drive, most: Int) {
  require problem.determinant() > 0, most * problem.determinant() >= full_level * problem.moment()
  require most
    == balance.weight(mix, problem.strengths)
      + problem.strengths[Int(problem.first)]
      + problem.strengths[Int(problem.second)]
  claim balance.is_brightest(mix, problem.wanted, problem.strengths)

  Problem { first, second, wanted, strengths } = problem
  prove every rival: balance.Blend {
    if rival.is_within(strengths) and rival.makes(wanted) { rival.weight() <= most }
  } by {
    stays_under_ceiling(problem, rival)
  }
}

proof fn stays_under_ceiling(problem: Problem, rival: balance.Blend) {
  require rival.is_within(problem.strengths), rival.makes(problem.wanted)
  claim rival.weight() * problem.determinant() <= full_level * problem.moment()

  balance.blend_moment(rival, problem.first.color, problem.second.color, problem.wanted)
  most_moment(problem, rival, :red)
  most_moment(problem, rival, :green)
  most_moment(problem, rival, :blue)
  most_moment(problem, rival, :warm_white)
  most_moment(problem, rival, :cool_white)
}

proof fn most_moment(problem: Problem, rival: balance.Blend, of: Emitter) {
  require rival.weights[Int(of)] <= full_level * problem.strengths[Int(of)]
  claim rival.weights[Int(of)] * problem.side(of)
    <= full_level * problem.lit_strength(of) * problem.side(of)
}
