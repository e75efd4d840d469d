fn has_angle(text: Str, east: F64, north: F64, expected: F64) -> Bool {
  (parse(text).angle_toward(east, north) - expected).abs() < 1e-9
}

test "one angle holds in every direction" {
  expect has_angle(each("42.5", "SW=42.5"), each(-1.0, 0.0, 3.0), each(-2.0, 1.0), 42.5)
}

test "each given direction has its own angle, in whatever order they're given" {
  text = each("N=30,E=40,S=50,W=60", "w = 60, 180=50, 360=30, 90=40")
  expect has_angle(text, 0.0, 1.0, 30.0)
  expect has_angle(text, 1.0, 0.0, 40.0)
  expect has_angle(text, 0.0, -1.0, 50.0)
  expect has_angle(text, -1.0, 0.0, 60.0)
  expect parse(text).flattest() == 30.0
}

test "the angle changes evenly between directions, and across north" {
  expect has_angle("N=30,E=40,S=50,W=60", 1.0, 1.0, 35.0)
  expect has_angle("N=30,E=40,S=50,W=60", -1.0, 1.0, 45.0)
  expect has_angle("NE=40,W=55", 0.0, 1.0, 45.0)
  expect has_angle("NE=40,W=55", -1.0, 1.0, 50.0)
  expect has_angle("NE=40,W=55", 0.0, -1.0, 49.0)
}

test "mistakes are refused" {
  expect parse(each("", "0", "-5", "90.1", "nan", "steep", "N=", "N=inf")) fails :bad_angle(_)
  expect parse(each("up=45", "361=45", "-1=45", "nan=45", "=45")) fails :bad_direction(_)
  expect parse(each("45,50", "N=45,50", "N=45,")) fails :no_direction(_)
  expect parse(each("N=45,0=50", "0=45,360=45", "N=45,-0=50")) fails :repeated_direction(_)
}
