// Means per day, as the views show them.
pub type Mean = Decimal(1)

// Halves are rounded up. There's no mean of no days.
pub fn mean_of(total: Int, days: Int) -> Mean? {
  require total >= 0 and days >= 0
  claim (result is none) == (days == 0)
  claim if result is some(mean) {
    2 * days * mean.units <= 20 * total + days < 2 * days * (mean.units + 1)
  }

  if days == 0 { return none }
  Mean.units(total.mul_div(10, days, :half_up) else panic("a mean is far from the largest Int"))
}
