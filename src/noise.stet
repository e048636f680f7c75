// The broker's whole-number model of noise. People give levels in decibels, which can't be added,
// so the model works in units of energy, which can. One unit is 0 dB, and each 10 dB is ten times
// as many.

const max_machines = 16
const max_energy = 100_000_000_000_000  // 140 dB

pub type Decibels = Int where 0 <= it <= 140
pub type Meters = Int where 0 <= it <= 1_000_000
pub type Energy = Int where 0 <= it <= max_machines * max_energy
pub type Limit = Energy where it >= 1

// How loud each of a crew's machines is from one meter away.
pub type Machines = List<Decibels> where it.size <= max_machines

// The machines that a crew reports. It has to give a level even to say that it's silent, though a
// row that an earlier version saved may have none.
pub type Levels = Machines where not it.is_empty()

// A hundred times the energy of 0 dB to 9 dB.
const first_decade = [100, 126, 158, 200, 251, 316, 398, 501, 631, 794]

pub fn energy_of(level: Decibels) -> Energy {
  claim 1 <= result <= max_energy
  claim never panics

  first_decade[level % 10] * 10.pow(level / 10) / 100
}

// The energy of all of a crew's machines, one meter away.
pub fn loudness_of(machines: Machines) -> Energy { machines.sum(level => energy_of(level)) }

// Noise falls with the square of the distance, and is rounded up. What is then fainter than
// `audible` isn't heard, and counts as nothing.
pub spec fn modeled(loudness: Int, distance: Int, audible: Int) -> Int {
  claim if loudness >= 0 { 0 <= result <= loudness }

  arriving = loudness.ceil_div(max(distance * distance, 1))
  if arriving >= audible { arriving } else { 0 }
}

pub fn heard(loudness: Energy, distance: Meters, audible: Energy) -> Energy {
  claim result == modeled(loudness, distance, audible)

  spread = max(distance * distance, 1)
  arriving = (loudness + spread - 1) / spread
  if arriving < audible { 0 } else { arriving }
}
