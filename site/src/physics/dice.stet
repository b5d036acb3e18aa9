// Random numbers, by xorshift. Thousands of specks throw these at each step, and a browser is much
// quicker at this 32-bit arithmetic than at the 64 bits of std's generator.

pub type Dice { state: u32 }

// The state must never be zero.
pub fn Dice.new(seed: u32) -> Dice { Dice { state: (seed *% 2_654_435_761) | 1 } }

// At least 0.0, and less than 1.0.
pub fn Dice.fraction(edit self) -> F64 {
  @state = @state ^ (@state <<% 13)
  @state = @state ^ (@state >> 17)
  @state = @state ^ (@state <<% 5)
  F64(@state) / 4_294_967_296.0
}

pub fn Dice.chance(edit self, probability: F64) -> Bool { @fraction() < probability }

// From `-most` to `most`, and more often near zero.
pub fn Dice.spread(edit self, most: F64) -> F64 { (@fraction() - @fraction()) * most }

// A whole number from `low` to `high`, including both.
pub fn Dice.between(edit self, low: Int, high: Int) -> Int {
  low + (@fraction() * F64(high - low + 1)).to_int_clamped(0, high - low)
}
