// Amounts of money, which are all in yuan.

pub type Yuan = Decimal(2)
pub type Price = Yuan where 0.01 <= it <= 99_999, "Enter a price from ¥0.01 to ¥99,999."

// Leaves off the fen when there are none, as a price tag does.
pub fn yuan(amount: Yuan) -> Text {
  (whole, fen) = (amount.units / 100, amount.units % 100)
  if fen == 0 { "¥{whole.with_commas()}" } else { "¥{whole.with_commas()}.{fen.zero_pad(2)}" }
}

expect yuan(0) == "¥0" and yuan(59.5) == "¥59.50" and yuan(1200.05) == "¥1,200.05"
