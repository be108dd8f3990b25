// Each particle has its own dice, which depend only on its emitter's seed and its place in its
// family. With one shared generator, adding or removing a particle would change all the later ones.

pub type Dice { state: u32 }

pub fn Dice.new(seed: Int) -> Dice { Dice { state: scramble(u32.wrap(seed)) } }

// Makes the dice for one of many things, such as a particle's fifth child.
pub fn Dice.branch(self, number: Int) -> Dice {
  Dice { state: scramble(@state ^ scramble(u32.wrap(number) +% 0x68e31da4)) }
}

// Returns a number that's at least 0 and less than 1.
pub fn Dice.roll(edit self) -> F64 {
  @state = @state +% 0x9e3779b9
  F64(scramble(@state)) / 4294967296.0
}

pub fn Dice.between(edit self, low: Size, high: Size) -> Int {
  require low <= high
  claim low <= result <= high

  (F64(low) + @roll() * F64(high - low + 1)).floor().to_int_clamped(low, high)
}

// Returns a number that's within half of `width` from zero.
pub fn Dice.around(edit self, width: Int) -> F64 { (@roll() - 0.5) * F64(width) }

// This is MurmurHash3's last step.
fn scramble(number: u32) -> u32 {
  first = (number ^ (number >> 16)) *% 0x85ebca6b
  second = (first ^ (first >> 13)) *% 0xc2b2ae35
  second ^ (second >> 16)
}
