test "runs fill each row in turn, and can't spill out of it" {
  var drawing = Drawing.new("A1", Canvas { width: 3, height: 2 })
  expect drawing.add_run(2, 7)
  expect not drawing.add_run(2, 0)
  expect drawing.add_run(1, 0) and not drawing.is_complete()
  expect drawing.add_run(3, 5) and drawing.is_complete()
  expect not drawing.add_run(1, 5)
  expect drawing.runs == [
    Run { y: 0, left: 0, right: 2, number: 7 },
    Run { y: 0, left: 2, right: 3, number: 0 },
    Run { y: 1, left: 0, right: 3, number: 5 },
  ]
}

test "the largest canvas can be filled" {
  var drawing = Drawing.new("A1", Canvas { width: 65_535, height: 65_535 })
  for _ in 0..65_535 { expect drawing.add_run(65_535, 1) }
  expect drawing.is_complete()
}
