// The schoolbook's arithmetic of fractions, for claims. It never cancels a factor, and never runs.

pub spec data Ratio { above: Int, below: Int } where below > 0

pub spec fn whole(number: Int) -> Ratio { Ratio { above: number, below: 1 } }

pub spec fn Ratio.equals(self, other: Ratio) -> Bool {
  @above * other.below == other.above * @below
}

pub spec fn Ratio.plus(self, other: Ratio) -> Ratio {
  Ratio { above: @above * other.below + other.above * @below, below: @below * other.below }
}

pub spec fn Ratio.minus(self, other: Ratio) -> Ratio {
  Ratio { above: @above * other.below - other.above * @below, below: @below * other.below }
}

pub spec fn Ratio.times(self, other: Ratio) -> Ratio {
  Ratio { above: @above * other.above, below: @below * other.below }
}

pub proof fn equals_is_transitive(a: Ratio, b: Ratio, c: Ratio) {
  require a.equals(b), b.equals(c)

  claim a.equals(c)
}

pub proof fn equal_sums(a: Ratio, b: Ratio, c: Ratio, d: Ratio) {
  require a.equals(c), b.equals(d)

  claim a.plus(b).equals(c.plus(d))
}

pub proof fn minus_undoes_plus(sum: Ratio, a: Ratio, b: Ratio) {
  claim sum.equals(a.plus(b)) == sum.minus(a).equals(b)
}

pub proof fn differences_add_up(low: Ratio, middle: Ratio, high: Ratio) {
  claim high.minus(low).equals(middle.minus(low).plus(high.minus(middle)))
}

pub proof fn times_distributes(factor: Ratio, a: Ratio, b: Ratio) {
  claim factor.times(a).plus(factor.times(b)).equals(factor.times(a.plus(b)))
}

pub proof fn minus_cancels(a: Ratio, b: Ratio, taken: Ratio) {
  require a.minus(taken).equals(b.minus(taken))

  claim a.equals(b)
}
