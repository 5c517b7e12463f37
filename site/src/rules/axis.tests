const morning = Axis { start: 350.0, length: 400.0 }

expect (morning.place(450), morning.width_of(40)) == (25.0, 10.0)
expect morning.shows(0, 351) and not morning.shows(0, 350) and not morning.shows(750, 800)
expect morning.ticks(4) == [360, 480, 600, 720]
