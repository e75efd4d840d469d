fn points(text: Str) -> List<(F64, F64)> {
  var file = Table(), found = List<(F64, F64)>()
  (x, y) = (file.add_column("x"), file.add_column("y"))
  for line in text.lines() {
    if file.add_line(line) { found.push((file.coordinate(x), file.coordinate(y))) }
  }

  file.end()
  found
}

fn complaint(text: Str) -> Text {
  _ = points(text) catch e { return e.message }
  "none"
}

test "columns are found by name, and the others are ignored" {
  expect points("Y, note, X\n1, a ,2\n\n-3.5,\"b,\nc\",4e2\n") == [(2.0, 1.0), (400.0, -3.5)]
}

test "a mistake is reported with its line" {
  expect complaint("x,z\n1,2") == "line 1: the header has no column named y"
  expect complaint("x,y,X\n1,2,3") == "line 1: two columns are named x"
  expect complaint("x,y\n1,2\n\n1,200,5") == "line 4: there are 3 cells, but the header has 2"
  expect complaint("x,y\n1,") == "line 2: y is \"\", which isn't a number"
  expect complaint("x,y\n1e10,2") == "line 2: x is \"1e10\", which isn't between -1e9 and 1e9"
  expect complaint("x,y\n1,2\n1,\"2") == "line 3: a quote is never closed"
  expect points(each("x,y\nnan,1", "x,y\n1,inf", "x,y\n1,2\"")) fails BadInput { .. }
}
