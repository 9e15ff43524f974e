test "a window takes as many places as fit" {
  expect Window { size: 3 }.positions(10) == 8
  expect Window { size: 3, before: 1, after: 1 }.positions(10) == 10
  expect Window { size: 2, stride: 2 }.positions(5) == 2
  expect Window { size: 3, stride: 2 }.positions(3) == 1
  expect Window { size: 3, stride: 2 }.positions(2) == 0
}

test "a window is cut off at the image's edges" {
  window = Window { size: 3, before: 1, after: 1 }
  expect window.covers(0, 10) == Span { start: 0, end: 2 }
  expect window.covers(4, 10) == Span { start: 3, end: 6 }
  expect window.covers(9, 10) == Span { start: 8, end: 10 }
}

test "a row's last pixel is written with its slack" {
  image = Image { width: 3, height: 2, pixel: 2, row: 8 }
  expect image.bytes() == 16 and image.slack() == 2
  expect image.written_in_row(1) == Span { start: 2, end: 4 }
  expect image.written_in_row(2) == Span { start: 4, end: 8 }
  expect image.step_writing(11) == Step { x: 1, y: 1 }
  expect image.step_writing(7) == Step { x: 2, y: 0 }
}
