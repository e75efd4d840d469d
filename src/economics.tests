import ./samples { amounts_of }

// One column of blocks from the top down, each as its revenue, processing and mining.
fn column_of(blocks: Str) -> Economics {
  var rows = ""
  for level, cells in blocks.words().list() { rows.add(" 0,0,{-level},{cells}") }
  amounts_of(rows, has_tonnes: false)
}

test "there have to be three different names" {
  expect parse_names("Rev, mill cost ,mine")
    == Names { revenue: "Rev", processing: "mill cost", mining: "mine" }
  expect parse_names(each("", "a,b", "a,b,c,d", "a,b,c,", "a,b,c,a", "a, ,c", "a,b,A", "a, a,c"))
    is none
}

test "rock that doesn't pay for processing only costs its mining" {
  amounts = column_of("0,20,5 20,20,5 30,20,5 100,20,5")
  expect amounts.priced(1).blocks(4) == [-50_000, -50_000, 50_000, 750_000]
  expect amounts.priced(0.5).blocks(4) == [-50_000, -50_000, -50_000, 250_000]
}

test "the product is rounded before the costs come off, a half to the even side" {
  amounts = column_of("0.0005,0,0 0.0007,0,0 0.0005,0.0001,0 9999999999999.9999,0,0")
  expect amounts.priced(0.5).blocks(4) == [2, 4, 1, 50_000_000_000_000_000]
  expect amounts.priced(9.9999).blocks(4) == [50, 70, 49, 999_989_999_999_999_990]
}

test "the profits may add up to 4e14 and no more, whatever the losses" {
  rich = "1e13,0,0 ".repeat(4) + "0,0,1e13 "
  expect column_of(rich).check_profits(10) succeeds
  expect column_of(rich + each("0.0001,0,0", rich.repeat(9))).check_profits(10) fails BadInput {
    ..,
  }

  expect column_of("1e13,1e13,0 ".repeat(100)).check_profits(1) succeeds
}
