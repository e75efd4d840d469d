import ./samples { section }

fn pay(from: (u32, u32), to: (u32, u32), amount: Int) -> Payment {
  Payment {
    from: Place { column: from.0, level: from.1 },
    to: Place { column: to.0, level: to.1 },
    amount,
  }
}

fn ceiling_after(payments: [Payment]) -> Int? {
  site = section([[-2], [-3, 10], [-1, 4], []])
  (batched, trail) = each((payments, payments[..0]), (payments[..0], payments))
  from_payments(site, [1, 2, 1, 0], [1, 2, 2, 0], trail, batched.size, at => [batched[at]])?.value
}

test "each payment for overburden lowers the ceiling, and ore that's out of reach doesn't count" {
  expect ceiling_after([]) == 10
  expect ceiling_after([pay((1, 1), (0, 0), 2)]) == 8
  expect ceiling_after([pay((1, 1), (0, 0), 2), pay((1, 1), (1, 0), 3), pay((1, 1), (2, 0), 1)])
    == 4
}

test "a payment is refused if it's negative, or leaves the cone or the site" {
  expect ceiling_after([pay((1, 1), (0, 0), -1)]) is none
  expect ceiling_after([pay((1, 0), (1, 1), 1)]) is none
  expect ceiling_after([pay((2, 1), (0, 0), 1)]) is none
  expect ceiling_after([pay((2, 1), (3, 0), 1)]) is none
  expect ceiling_after([pay((4, 1), (2, 0), 1)]) is none
}
