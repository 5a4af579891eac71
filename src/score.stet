// Scores. An isotonic map depends only on their order, so each is kept as an Int that sorts as the
// number did. That's quicker to sort than a float, and leaves no doubt about what's a tie.

pub type Score = Int

pub fn from_number(number: F64) -> Score {
  require number.is_finite()

  // Without its sign, a float's bits grow with its size. They're 0 for both 0 and -0.
  magnitude = Int(number.bits() & 0x7fff_ffff_ffff_ffff)
  if number < 0.0 { -magnitude } else { magnitude }
}

pub proof fn keeps_order(a: F64, b: F64) {
  require a.is_finite(), b.is_finite()
  claim (from_number(a) < from_number(b)) == (a < b)
  claim (from_number(a) == from_number(b)) == (a == b)
}
