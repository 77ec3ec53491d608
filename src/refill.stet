// The supply's table of refill rate against head.
import ./real { Real }

// In meters, and liters an hour.
pub data Row { head: Real, rate: Real } where head.sign() >= 0, rate.sign() >= 0

pub type Table { pub readonly rows: List<Row> } where rows.size > 0
  claim is_in_order(@rows)

// Each row has more head than those before it, and no less flow.
spec fn is_in_order(rows: [Row]) -> Bool {
  every high in 0..rows.size {
    every low in 0..high {
      rows[low].head.value() < rows[high].head.value()
        and rows[low].rate.value() <= rows[high].rate.value()
    }
  }
}

// The rate on the straight line between the rows on either side of a head, rounded down in the
// last place. Nothing flows at a negative head, and no other below the first row is ever read.
pub spec fn Table.true_rate(self, head: Int) -> Int {
  opaque
  above =
    @rows.find_where(row => row.head.value() > head) else return @rows[@rows.size - 1].rate.value()
  if above == 0 { return 0 }
  rate_on_line(@rows[above - 1], @rows[above], head)
}

spec fn rate_on_line(lower: Row, higher: Row, head: Int) -> Int {
  opaque
  rise = higher.rate.value() - lower.rate.value()
  run = higher.head.value() - lower.head.value()
  if run == 0 { return lower.rate.value() }
  lower.rate.value() + rise * (head - lower.head.value()) / run
}

// The head is on a row, or between two.
pub spec fn Table.covers(self, head: Int) -> Bool {
  (any row in @rows { row.head.value() <= head }) and any row in @rows { head <= row.head.value() }
}

pub type TableError = repeated_head(Real) | falling_rate(Row, Row)

// Takes rows in any order.
pub fn Table.new(take rows: List<Row>) -> Table {
  require rows.size > 0

  // No row is lost, and none is made up.
  claim if succeeds {
    every row in old rows { result.rows.has(row) }
  }

  claim if succeeds {
    every row in result.rows { (old rows).has(row) }
  }

  rows.sort_with((a, b) => a.head.is_below(b.head))
  for index in 1..rows.size {
    invariant is_in_order(rows[..index])

    lower = rows[index - 1]
    higher = rows[index]
    proof lower.head.equals_by_value(higher.head)
    if lower.head == higher.head { fail TableError.repeated_head(lower.head) }
    if higher.rate.is_below(lower.rate) { fail TableError.falling_rate(lower, higher) }
  }

  Table { rows }
}

pub fn Table.lowest_head(self) -> Real { @rows[0].head }
pub fn Table.highest_head(self) -> Real { @rows[@rows.size - 1].head }

// Follows a straight line between rows. Water never flows back into the supply.
pub fn Table.rate_at(self, head: Real) -> Real {
  require not @highest_head().is_below(head)
  require head.sign() < 0 or not head.is_below(@lowest_head())
  claim result.value() == @true_rate(head.value())

  if head.sign() < 0 { return real.zero }
  index = @rows.partition_point(row => row.head.is_below(head))
  higher = @rows[index]
  if index == 0 { return higher.rate }
  proof true_rate_between_rows(self, index, head.value())
  interpolate(@rows[index - 1], higher, head)
}

fn interpolate(lower: Row, higher: Row, head: Real) -> Real {
  claim result.value() == rate_on_line(lower, higher, head.value())

  rise = higher.rate.sub(lower.rate).mul_div(head.sub(lower.head), higher.head.sub(lower.head))
  lower.rate.add(rise)
}

proof fn true_rate_between_rows(rates: Table, at: Int, head: Int) {
  require 1 <= at < rates.rows.size
  require rates.rows[at - 1].head.value() < head <= rates.rows[at].head.value()
  claim rates.true_rate(head) == rate_on_line(rates.rows[at - 1], rates.rows[at], head)
}
