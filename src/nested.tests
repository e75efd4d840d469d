import random
import ./samples { amounts_of }
import ./slopes

fn upright_pits(rows: Str, list: Str) -> Pits {
  (amounts, walls) = (amounts_of(rows, has_tonnes: true), slopes.parse("90"))
  is_clear = amounts.revenue.grounds.map(_ => true)
  deposit = amounts.priced(1)
  make(amounts, factors.parse(list), walls, is_clear, deposit, plan.make(deposit, walls, is_clear))
}

test "a block that only ties is left for a higher factor, and is waste at a margin of 0" {
  pits = upright_pits("0,0,1,6,0,3,7 0,0,0,4,4,4,2", "0.5,2,3")
  expect pits.rows.map(row => row.blocks) == [0, 1, 1, 2]
  expect pits.first_rows[4] == [1, 3]
  expect pits.rows[3]
    == Row { factor: 3, blocks: 2, deepest: 2, ore: 7, waste: 2, value_at_factor: 19, value: -1 }
}

test "a pit's sums may be 4e14 from 0, and no further" {
  (name, cells, extra) = each(
    ("ore", "1,0,0,1e13", "1,0,0,0.0001"),
    ("waste", "1,1,0,1e13", "1,1,0,0.0001"),
    ("value", "1.2e12,1.2e12,1e13,1", "1,1,0.0001,1"),
  )

  rows = List.filled_by(100, z => "0,0,{z},{cells}")
  full = rows[..40].join(" ")
  expect upright_pits(full, "10") succeeds
  over = each("{full} 0,0,40,{extra}", rows.join(" "))
  _ = upright_pits(over, "10") catch BadInput(mistake) {
    expect mistake.message.starts_with("the {name} of the pit at factor")
    return
  }

  expect false
}

test "each factor's pit is the plain one, and contains those before it" (seed: u64) {
  var rng = random.new(seed), rows = ""

  // The amounts are a few of the smallest unit, so that rounding matters and pits often tie.
  for at in 0..20 {
    for z in 0..rng.between(2, 4) {
      cells = [12, 6, 4, 9].map(limit => "{rng.below(limit)}e-4").join(",")
      rows.add(" {at % 5},{at / 5},{z},{cells}")
    }
  }

  amounts = amounts_of(rows, has_tonnes: true)
  walls = slopes.parse("N={rng.between(30, 80)},SE={rng.between(30, 80)}")
  is_clear = amounts.revenue.grounds.map(_ => rng.chance(0.9))
  base = plan.make(amounts.priced(1), walls, is_clear)
  pits = make(amounts, factors.parse("0.25:2.5:0.25"), walls, is_clear, amounts.priced(1), base)
  for at, row in pits.rows {
    plain = plan.make(amounts.priced(row.factor), walls, is_clear)
    expect pits.first_rows.map(marks => Int(marks.count(first => first <= at))) == plain.dug
    expect pits.dug(at) == plain.dug
    expect row.value_at_factor == plain.value and row.value <= base.value
  }
}
