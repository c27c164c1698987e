import ./fixtures { hard }

test "the order of the loads doesn't matter" (a: Load, b: Load, c: Load, shares_seat: Bool) {
  third = if shares_seat { Load { ..c, seat: a.seat } } else { c }
  expect modes_in(:nod, [a, b, third], 3) == modes_in(:nod, [third, a, b], 3)
}

// This knows nothing of modes. It bends a chain of weights and springs, lets go, and moves it in
// small steps by Newton's law. It returns the pull on the root at each whole unit of time.
fn simulated_pulls(loads: [Load], duration: Int) -> List<F64> {
  var grams = List.filled(101, 1.0)
  grams[100] += 3.0
  for load in loads { grams[load.seat] += F64(load.grams) }

  var swing = List.filled_by(101, seat => F64(min(seat, 76))), speed = List.filled(101, 0.0)
  var pulls = List<F64>()
  for step in 0..duration * 50 {
    if step % 50 == 0 { pulls.push(swing[1]) }
    for seat in 1..=100 { swing[seat] += 0.01 * speed[seat] }
    for seat in 1..=100 {
      outward = if seat == 100 { 0.0 } else { swing[seat + 1] - swing[seat] }
      speed[seat] += 0.02 * (outward - (swing[seat] - swing[seat - 1])) / grams[seat]
    }

    for seat in 1..=100 { swing[seat] += 0.01 * speed[seat] }
  }

  pulls
}

test "the modes add up to the motion of a stalk that's simulated step by step" {
  loads: List<Load> =
    each([], [hard(3, 70), hard(70, 88)], [hard(500, 1), hard(120, 50), hard(9, 100)])
  modes = modes_in(:nod, loads, joint_count)
  bare_speed = (4.0 * F64(resonance.rate_of(weights_in(:nod, []), 0)) / F64(resonance.one)).sqrt()
  for time, pull in simulated_pulls(loads, 600) {
    summed = modes.sum(mode => mode.level * (mode.pitch * bare_speed * F64(time)).cos())
    expect summed.is_near(pull, 0.005)
  }
}
