// The supply's table of refill rate against head.
import ./real { Real }

pub data Row { head: Real, rate: Real }  // In meters, and liters an hour.

// The rows are in order of head, and the first is for a head of zero.
pub type Table { pub readonly rows: List<Row> } where rows.size > 0

pub type TableError = repeated_head(Real) | falling_rate(Row, Row)

// Takes rows in any order. Unless one says otherwise, nothing flows at a head of zero.
pub fn Table.new(take rows: List<Row>) -> Table {
  if not rows.any(row => row.head.is_zero()) { rows.push(Row { head: real.zero, rate: real.zero }) }
  rows.sort_with((a, b) => a.head.is_below(b.head))
  for index in 1..rows.size {
    lower = rows[index - 1]
    higher = rows[index]
    if lower.head == higher.head { fail TableError.repeated_head(lower.head) }
    if higher.rate.is_below(lower.rate) { fail TableError.falling_rate(lower, higher) }
  }

  Table { rows }
}

pub fn Table.highest_head(self) -> Real { @rows[@rows.size - 1].head }

// Follows a straight line between rows. Water never flows back into the supply.
pub fn Table.rate_at(self, head: Real) -> Real {
  require not @highest_head().is_below(head)

  if head.sign() < 0 { return real.zero }
  index = @rows.partition_point(row => row.head.is_below(head))
  higher = @rows[index]
  if index == 0 { return higher.rate }
  lower = @rows[index - 1]
  rise = higher.rate.sub(lower.rate).mul_div(head.sub(lower.head), higher.head.sub(lower.head))
  lower.rate.add(rise)
}
