import ./real { literal, whole }

fn row(head: Int, rate: Int) -> Row { Row { head: whole(head), rate: whole(rate) } }

test "the rate follows straight lines through the rows, whatever their order" {
  rates = Table([row(4, 500), row(0, 0), row(1, 200)])
  expect rates.rate_at(whole(4)) == whole(500)
  expect rates.rate_at(literal("1.3")) == whole(230)
  expect rates.rate_at(whole(1)) == whole(200)
  expect rates.rate_at(literal("0.25")) == whole(50)
  expect rates.rate_at(whole(0)) == whole(0)
  expect rates.rate_at(whole(-1)) == whole(0)
}

test "a row for no head is kept" {
  expect Table([row(0, 70), row(2, 90)]).rate_at(whole(0)) == whole(70)
}

test "no row is made up below the lowest" {
  rates = Table([row(2, 90), row(1, 70)])
  expect rates.rows == [row(1, 70), row(2, 90)]
  expect rates.rate_at(whole(1)) == whole(70)
}

test "a table that contradicts itself is refused" {
  expect Table([row(1, 5), row(2, 6), row(1, 5)]) fails :repeated_head(_)
  expect Table([row(2, 5), row(1, 6)]) fails :falling_rate(_, _)
}

type Small = Int where 0 <= it <= 3  // With so few, heads and rates often tie.

test "a table is refused only for a repeated head or a falling rate" (
  first: (Small, Small),
  others: List<(Small, Small)>,
) {
  given = [first] + others.first_items(3)
  var is_sound = true
  for a, (head, rate) in given {
    for b, (other_head, other_rate) in given {
      if a != b and head == other_head { is_sound = false }
      if head < other_head and rate > other_rate { is_sound = false }
    }
  }

  rows = given.map(((head, rate)) => row(head, rate))
  if is_sound { expect Table(rows) succeeds } else { expect Table(rows) fails _ }
}
