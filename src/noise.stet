// The broker's whole-number model of noise.

pub type Decibels = Int where 0 <= it <= 140
