const morning = Axis { start: 350.0, length: 400.0 }

expect (morning.place(450), morning.width_of(40)) == (25.0, 10.0)
expect morning.shows(0, 351) and not morning.shows(0, 350) and not morning.shows(750, 800)
expect morning.ticks(4) == [360, 480, 600, 720]

test "zooming keeps a time under the pointer, and stops at both limits" {
  bounds = Period { start: 0, end: day }
  expect morning.moved(0.25, 0.25, 2.0, bounds) == Axis { start: 400.0, length: 200.0 }
  expect morning.moved(0.25, 0.25, 99.0, bounds) == Axis { start: 420.0, length: 120.0 }
  expect morning.moved(0.25, 0.25, each(0.0, 0.01), bounds) == Axis.over(bounds)
  expect morning.moved(0.0, 1.0, 1.0, bounds) == Axis { start: 0.0, length: 400.0 }
}
