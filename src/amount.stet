// Exact amounts of any length. They're kept as decimal digits, so nothing is ever rounded.

pub type Digit = u8 where it <= 9

// Each value has only one form, so `==` compares amounts by value. Both lists start at the decimal
// mark, which makes 120.50 a `whole` of [0, 2, 1] and a `fraction` of [5].
pub type Amount {
  pub readonly is_negative: Bool,
  pub readonly whole: List<Digit>,
  pub readonly fraction: List<Digit>,
}
  claim is_trimmed(@whole) and is_trimmed(@fraction)
  claim if @is_negative { @whole.size > 0 or @fraction.size > 0 }

spec fn is_trimmed(digits: [Digit]) -> Bool { digits.size == 0 or digits[digits.size - 1] != 0 }

// The digit at this distance from the decimal mark. One that isn't written is a zero.
spec fn digit_at(digits: [Digit], place: Int) -> Int {
  if 0 <= place < digits.size { Int(digits[place]) } else { 0 }
}

pub spec fn has_same_digits(a: [Digit], b: [Digit]) -> Bool {
  every place: Int { digit_at(a, place) == digit_at(b, place) }
}

pub spec fn is_zero(digits: [Digit]) -> Bool {
  every digit in digits { digit == 0 }
}

fn trimmed(digits: [Digit]) -> List<Digit> {
  claim is_trimmed(result) and has_same_digits(result, digits)
  claim (result.size == 0) == is_zero(digits)

  var size = digits.size
  while size > 0 and digits[size - 1] == 0 { size -= 1 }

  copy digits[..size]
}

// Takes the digits on each side of the decimal mark, starting at the mark.
pub fn Amount.new(has_minus: Bool, whole: [Digit], fraction: [Digit]) -> Amount {
  claim has_same_digits(result.whole, whole) and has_same_digits(result.fraction, fraction)
  claim result.is_negative == (has_minus and not (is_zero(whole) and is_zero(fraction)))

  kept_whole = trimmed(whole)
  kept_fraction = trimmed(fraction)
  is_negative = has_minus and (kept_whole.size > 0 or kept_fraction.size > 0)
  Amount { is_negative, whole: kept_whole, fraction: kept_fraction }
}

// Two amounts are equal just when they have the same sign, and the same digit in every place.
pub proof fn equality_is_exact(a: Amount, b: Amount) {
  claim (a == b)
    == (a.is_negative == b.is_negative
      and has_same_digits(a.whole, b.whole)
      and has_same_digits(a.fraction, b.fraction))
}
