// Rounds in decimal, and compares numbers at the stated precision.
part of value

// Says whether a recalculated value reproduces an exported one. Numbers have to show the same with
// this many places, and anything else has to be exactly the same, except that "" is exported as a
// blank.
pub fn agrees(recalculated: Value, exported: Value, places: Places) -> Bool {
  claim if recalculated == exported { result }
  claim if recalculated is not :number(_) or exported is not :number(_) {
    result
      == (recalculated == exported
        or (recalculated is :text(text) and text.is_empty() and exported is :blank))
  }

  claim if recalculated is :number(a) and exported is :number(b) {
    result == (units_shown(a.decimal(), places) == units_shown(b.decimal(), places))
  }

  // However they round, numbers that agree differ by at most 1.1 in the last stated place.
  claim if result and recalculated is :number(a) and exported is :number(b) {
    100 * (exactly(a.decimal()) - exactly(b.decimal())).abs() <= 110 * last_place(places)
  }

  if recalculated is :number(a) and exported is :number(b) {
    proof stays_near(a.decimal(), places)
    proof stays_near(b.decimal(), places)
    a == b or are_equal(a.decimal().shown(places), b.decimal().shown(places), places)
  } else {
    recalculated == exported or (recalculated is :text("") and exported is :blank)
  }
}

// Rounds as a spreadsheet does: in decimal, with halves going away from zero. Negative places round
// to tens, hundreds and so on.
pub fn rounded(float: F64, places: Int) -> F64 {
  require -400 <= places <= 400

  shown = decimal_of(float).shown(places)
  F64.from_decimal(shown.digits, shown.exponent)
}

// Rounds to fifteen significant digits, which are all that a comparison looks at.
pub fn Number.without_noise(self) -> F64 {
  exact = @decimal()
  kept = exact.rounded_at(exact.exponent + exact.noise())
  F64.from_decimal(kept.digits, kept.exponent)
}

// The number digits * 10^exponent.
data Scaled { digits: Digits, exponent: Exponent }

type Digits = Int where -100_000_000_000_000_000 < it < 100_000_000_000_000_000
type Exponent = Int where -400 <= it <= 400

// Returns the digits that a float prints as.
fn decimal_of(float: F64) -> Scaled {
  (digits, exponent) = float.decimal_digits() else panic("a value's number is finite")
  Scaled { digits, exponent }
}

fn Number.decimal(self) -> Scaled { decimal_of(@float()) }

// What a number shows with this many places, without its point. So 2.675 shows 268 with two.
spec fn units_shown(number: Scaled, places: Int) -> Int {
  hidden = -places - number.exponent
  if hidden <= 0 { return number.digits * 10.power(-hidden) }

  noise = digits_past_fifteenth(number)
  if noise >= hidden { return nearest(number.digits, 10.power(hidden)) }
  nearest(nearest(number.digits, 10.power(noise)), 10.power(hidden - noise))
}

spec fn digits_past_fifteenth(number: Scaled) -> Int {
  size = number.digits.abs()
  if size >= 10.power(16) { 2 } else if size >= 10.power(15) { 1 } else { 0 }
}

// How many steps come nearest to an amount, with halves going away from zero.
spec fn nearest(amount: Int, step: Int) -> Int {
  if step < 1 { return 0 }
  if amount >= 0 { (2 * amount + step) / (2 * step) } else { -((step - 2 * amount) / (2 * step)) }
}

// These count in 10^-400, of which every float's digits make a whole number.
spec fn exactly(number: Scaled) -> Int { number.digits * 10.power(number.exponent + 400) }
spec fn last_place(places: Int) -> Int { 10.power(400 - places) }

fn Scaled.shown(self, places: Exponent) -> Scaled {
  claim result.exponent >= -places
  claim result.digits * 10.power(result.exponent + places) == units_shown(self, places)

  noise = @noise()
  if @exponent + noise < -places {
    @rounded_at(@exponent + noise).rounded_at(-places)
  } else {
    @rounded_at(-places)
  }
}

// Digits past the fifteenth are binary noise, which would put 1.15 * 0.5 just below 0.575.
fn Scaled.noise(self) -> Int {
  [10.pow(15), 10.pow(16)].count(least => @digits.abs() >= least)
}

fn Scaled.rounded_at(self, exponent: Exponent) -> Scaled {
  claim result.exponent == max(exponent, @exponent)
  claim result.digits == nearest(@digits, 10.power(exponent - @exponent))

  dropped = exponent - @exponent
  if dropped <= 0 { return self }
  if dropped > 17 {
    proof power_grows_with_exponent(10, 18, dropped)
    return Scaled { digits: 0, exponent }
  }

  digits = @digits.mul_div(1, 10.pow(dropped), :half_up) else panic("the quotient is smaller")
  Scaled { digits, exponent }
}

// Compares two rounded numbers exactly, without going back to floats.
fn are_equal(a: Scaled, b: Scaled, places: Places) -> Bool {
  require a.exponent >= -places, b.exponent >= -places
  claim result
    == (a.digits * 10.power(a.exponent + places) == b.digits * 10.power(b.exponent + places))

  (fine, coarse) = if a.exponent <= b.exponent { (a, b) } else { (b, a) }
  gap = coarse.exponent - fine.exponent
  proof power_of_sum(10, gap, fine.exponent + places)
  if gap > 17 {
    proof power_grows_with_exponent(10, 18, gap)
    return fine.digits == 0 and coarse.digits == 0
  }

  i128(coarse.digits) * i128(10.pow(gap)) == i128(fine.digits)
}

// Rounding moves a number by half of the last place, and dropping its noise by a twentieth more.
proof fn stays_near(number: Scaled, places: Places) {
  claim 100 * (exactly(number) - units_shown(number, places) * last_place(places)).abs()
    <= 55 * last_place(places)

  hidden = -places - number.exponent
  noise = digits_past_fifteenth(number)
  least = number.exponent + 400
  if hidden <= 0 {
    power_of_sum(10, -hidden, 400 - places)
  } else if noise >= hidden {
    moves_by_half(number.digits, hidden, least)
  } else {
    moves_by_half(number.digits, noise, least)
    moves_by_half(nearest(number.digits, 10.power(noise)), hidden - noise, least + noise)
    power_grows_with_exponent(10, least + noise + 1, 400 - places)
  }
}

// Dropping digits from amount * 10^least moves it by at most half of the last one that's kept.
proof fn moves_by_half(amount: Int, dropped: Int, least: Int) {
  require dropped >= 0, least >= 0

  spec kept = 10.power(least + dropped)
  claim 2 * (amount * 10.power(least) - nearest(amount, 10.power(dropped)) * kept).abs() <= kept
}
