expect of(1.0) == 0 and of(0.0) == 1 << 32 and of(-1.0) == worst

test "rounding noise doesn't change a grade" {
  expect of(each(1.0 - 1e-12, 1.0 + 1e-12)) == 0
  expect of(1.0 - 2e-10) == 1
  expect of(-1.0 - 1e-9) == worst
}

expect distance(0, 8) == 0.0 and distance(1 << 32, 8) == 4.0 and distance(worst, 9) == 6.0

test "different grades have different distances" (grade: Grade, window: u32) {
  if grade == 0 or window == 0 { return }
  expect distance(grade - 1, window) < distance(grade, window)
}

fn of_all_near(correlation: F64, doubt: F64) -> Grade? { if_sure(estimate(correlation, doubt)) }

test "a grade is only given if there's no doubt about it" {
  expect of_all_near(1.0, 1e-10) == 0
  expect of_all_near(1.0 - 1e-10, 2e-11) is none
  expect of_all_near(1.0, each(2e-10, F64.infinity(), F64.nan())) is none
  expect of_all_near(each(F64.infinity(), -F64.infinity(), F64.nan()), 0.0) is none
}

test "a correlation that's a grade's gap below 1 has a worse grade" (grade: Grade) {
  correlation = 1.0 - F64(gap(grade, 0.0))
  expect if grade == worst { correlation < -1.0 } else { of(correlation) > grade }
  expect F64(gap(grade, 0.0)) < 1.000001 * F64(grade + 1) / F64(grades_per_unit)
}
