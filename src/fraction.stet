// Exact numbers, so that tuplets add up, and a beat or a tempo is rounded only once.
import big { Integer, Nat }

// It's kept in its lowest terms, so `==` compares values.
pub type Fraction { numerator: Integer, denominator: Integer }

pub Fraction is Equal

pub fn Fraction.new(whole: Int) -> Fraction {
  Fraction { numerator: Integer.from_int(whole), denominator: Integer.from_int(1) }
}

fn reduced(numerator: Integer, denominator: Integer) -> Fraction {
  require denominator.sign() > 0

  common = numerator.magnitude.gcd(denominator.magnitude).to_integer()
  Fraction { numerator: divide(numerator, common), denominator: divide(denominator, common) }
}

fn divide(dividend: Integer, divisor: Integer) -> Integer {
  dividend.div_rounded(divisor, :half_up) else panic("a denominator is above 0")
}

// Reads a decimal number, such as 3, -0.5 or .25.
pub fn read(text: Str) -> Fraction? {
  (whole, rest) = text.cut('.')
  places = rest else ""
  if not places.bytes.all(byte => byte.is_digit()) { return none }
  reduced(try Integer.parse_decimal(whole + places), Integer.from_int(10).pow(places.size))
}

pub fn Fraction.sign(self) -> Int { @numerator.sign() }

pub fn Fraction.plus(self, other: Fraction) -> Fraction {
  numerator = @numerator.mul(other.denominator).add(other.numerator.mul(@denominator))
  reduced(numerator, @denominator.mul(other.denominator))
}

pub fn Fraction.minus(self, other: Fraction) -> Fraction {
  @plus(Fraction { ..other, numerator: other.numerator.neg() })
}

pub fn Fraction.over(self, divisor: Fraction) -> Fraction {
  require divisor.sign() > 0

  reduced(@numerator.mul(divisor.denominator), @denominator.mul(divisor.numerator))
}

pub fn Fraction.is_below(self, other: Fraction) -> Bool {
  @numerator.mul(other.denominator).compare(other.numerator.mul(@denominator)) < 0
}

pub fn Fraction.is_whole(self) -> Bool { @denominator.to_int() == 1 }

pub fn Fraction.to_int(self) -> Int? {
  if @is_whole() { @numerator.to_int() } else { none }
}

// Rounds half up. It's none if it's too large for D.
pub fn Fraction.rounded<D: Decimal>(self) -> D? {
  D.units(try divide(@numerator.mul_int(10.pow(D.places)), @denominator).to_int())
}
