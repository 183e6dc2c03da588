import ./remarks { Remark }

test "every remark fits either column, with a space to spare" {
  rows = plates(List.filled(15, Plate.remark(each(Remark.all)))).lines()
  expect rows.all(row => row.size <= 78)
  expect rows[1][38..].starts_with("   4 \"")
}
