expect energy_of(0) == 1
expect energy_of(50) == 100_000
expect energy_of(53) == 200_000
expect energy_of(140) == max_energy

expect loudness_of([]) == 0
expect loudness_of([90, 90]) == energy_of(93)
expect loudness_of(List.filled(16, 140)) == 16 * max_energy

test "from 20 dB up, a level's energy is within half a percent of the true one" {
  for level in 20..=140 {
    ratio = F64(energy_of(level)) / 10.0.pow(F64(level) / 10.0)
    expect 0.995 < ratio < 1.005
  }
}

test "below 20 dB, a level's energy is within one unit of the true one" {
  for level in 0..20 {
    expect (F64(energy_of(level)) - 10.0.pow(F64(level) / 10.0)).abs() < 1.0
  }
}

test "ten times the distance takes off 20 dB, and less than a meter counts as one" {
  expect heard(energy_of(90), 0, 1) == energy_of(90)
  expect heard(energy_of(90), 1, 1) == energy_of(90)
  expect heard(energy_of(90), 10, 1) == energy_of(70)
  expect heard(energy_of(90), 100, 1) == energy_of(50)
}

test "noise is rounded up, and is heard only if it's as loud as the audible level" {
  expect heard(101, 10, 1) == 2
  expect heard(energy_of(90), 100, energy_of(50)) == energy_of(50)
  expect heard(energy_of(90), 101, energy_of(50)) == 0
}
