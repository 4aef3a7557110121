fn toward(degrees: Int) -> Heading {
  radians = F64(degrees).to_radians()
  Heading {
    east: (radians.sin() * 1000.0).round().to_int_clamped(-1000, 1000),
    north: (radians.cos() * 1000.0).round().to_int_clamped(-1000, 1000),
  }
}

test "turns are named by their angle, whichever way the walker faces" {
  for facing in 0..360 by 7 {
    turns = [0, 20, 25, 50, 130, 140, 175, -20, -25, -50, -130, -140].map(clockwise => {
      turn_between(toward(facing), toward(facing + clockwise)).name
    })

    expect turns.join(" ")
      == "straight straight bear_right right right sharp_right sharp_right "
        + "straight bear_left left left sharp_left"
  }
}

expect turn_between(toward(0), toward(180)) == :back
expect turn_between(Compass.north.heading, Compass.west.heading) == :left
expect turn_between(Compass.south.heading, Compass.west.heading) == :right
expect Heading { east: 30, north: -40 }.metres() == 50
expect Heading { east: 2, north: 2 }.metres() == 3 and Heading { east: 1, north: 1 }.metres() == 1
expect Heading { east: 200_000_000, north: -200_000_000 }.metres() == 282_842_712

test "a heading gets the nearest point of the compass" {
  for index, compass in Compass.all {
    heading = toward(index * 45 + each(-20, 0, 20))
    expect heading.compass() == compass and compass.fits(heading)
  }
}
