// The numbers that people enter. They're decimals, so that a reading can be exactly on a range's
// end.

pub type Amount = Decimal(2)

// A form shows the message that follows each `where`.
pub type Figure = Amount
  where -100_000 < it < 100_000, "Enter a figure between -100,000 and 100,000."

// With 1, a miss would cost no more than the width that covers it.
pub type Multiple = Int where 2 <= it <= 100, "Choose a multiple from 2 to 100."

pub data Range { low: Figure, high: Figure } where low <= high, "The low can't be above the high."

// Writes 1012.50 as "1012.5", as a forecaster would.
pub fn written(amount: Amount) -> Text { amount.text().without_trailing_zeros() }

expect written(1012.50) == "1012.5"
expect written(100) == "100" and written(0) == "0" and written(-0.05) == "-0.05"
