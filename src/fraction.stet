// Exact fractions. They have no limit on their size, since the ranges of a dozen qualities can have
// a common multiple that no fixed-size integer holds.
import big { Integer }

// It isn't kept in its lowest terms, so compare two with `is_below` and not with `==`.
pub type Fraction { numerator: Integer, denominator: Integer }
  claim @denominator.value() > 0

// What a Fraction is to a claim.
pub spec data Ratio { numerator: Int, denominator: Int }

pub spec fn Ratio.is_below(self, other: Ratio) -> Bool {
  @numerator * other.denominator < other.numerator * @denominator
}

pub spec fn Ratio.equals(self, other: Ratio) -> Bool {
  not @is_below(other) and not other.is_below(self)
}

pub proof fn order_is_transitive(a: Ratio, b: Ratio, c: Ratio) {
  require a.denominator > 0, b.denominator > 0, c.denominator > 0

  claim if not b.is_below(a) and not c.is_below(b) { not c.is_below(a) }
  claim if a.is_below(b) and not c.is_below(b) { a.is_below(c) }
  claim if not b.is_below(a) and b.is_below(c) { a.is_below(c) }
}

pub spec fn Fraction.value(self) -> Ratio {
  Ratio { numerator: @numerator.value(), denominator: @denominator.value() }
}

pub fn Fraction.new(take numerator: Integer, take denominator: Integer) -> Fraction {
  proved require denominator.value() > 0

  Fraction { numerator, denominator }
}

pub fn Fraction.whole(number: Int) -> Fraction {
  Fraction(Integer.from_int(number), Integer.from_int(1))
}

pub fn Fraction.is_below(self, other: Fraction) -> Bool {
  claim result == @value().is_below(other.value())

  @numerator.mul(other.denominator).compare(other.numerator.mul(@denominator)) < 0
}

pub fn Fraction.minus(self, other: Fraction) -> Fraction {
  Fraction(
    @numerator.mul(other.denominator).sub(other.numerator.mul(@denominator)),
    @denominator.mul(other.denominator),
  )
}

// Returns this fraction of an amount, rounded down.
pub fn Fraction.of(self, amount: Int) -> Int {
  division = @numerator.mul_int(amount).div_rem_floor(@denominator) else panic("it's above 0")
  division.quotient.to_int() else panic("the share fits in an Int")
}
