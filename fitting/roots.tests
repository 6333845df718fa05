test "a crossing is found at any scale" {
  root = each(1e-9, 0.5, 1.0, 77.7, 1e40, 1e170)
  found = crossing(0.0, F64.infinity(), x => x.log1p() - root.log1p())
  expect found.is_near(root, 1e-10 * root)
}

test "a crossing is found as closely when a straight line is no guide" {
  expect crossing(0.0, 9.0, x => if x < 2.7 { -1.0 } else { 1.0 }).is_near(2.7, 1e-10)
}

test "a crossing is between the ends that were given" {
  expect crossing(3.0, 9.0, x => x) == 3.0
  expect crossing(0.0, 9.0, x => x - 9.0) == 9.0
}

test "a function that never crosses, or isn't a number, is reported" {
  expect crossing(0.0, F64.infinity(), _ => -1.0) fails NotConverged {}
  expect crossing(0.0, 9.0, x => if x < 9.0 { F64.nan() } else { 1.0 }) fails NotConverged {}
}
