fn listed(list: Str) -> Text { parse(list).map(factor => text(factor)).join(" ") }

test "a range goes up in exact steps, and includes its end if it lands there" {
  expect listed("0.3:0.9:0.1,1.25") == "0.3 0.4 0.5 0.6 0.7 0.8 0.9 1 1.25"
  expect listed("0.85:0.92:0.025") == "0.85 0.875 0.9 1"
  expect listed("2:2:10,0.0001:10:9.9999") == "0.0001 1 2 10"
}

test "order doesn't matter, and repeats count once" {
  expect listed("2, 0.5 ,4,0.50000,5e-1,1,1 : 2 : 1") == "0.5 1 2 4"
}

test "each number is above 0, at most 10, and has at most four places" {
  word = each("0", "-1", "10.0001", "0.12345", "", "half", "nan", "1e30")
  list = each("{word}", "2,{word}", "{word}:2:1", "1:{word}:1", "1:2:{word}")
  expect parse(list) fails :bad_number(_)
}

test "a range has three numbers, and doesn't go down" {
  expect parse(each("1:2", "1:2:1:1")) fails :bad_entry(_)
  expect parse("2:1.9999:1") fails :backward(_)
}

test "there may be 200 different factors, counting 1" {
  expect parse(each("0.01:2:0.01,0.02:2:0.02", "1.01:2.99:0.01")).size == 200
  expect parse(each("1.01:3:0.01", "0.0001:10:0.0001")) fails :too_many
}
