// The random choices that the tests' generators make.

import random { Rng }

pub type Dice { rng: Rng }

pub fn Dice.new(seed: u64) -> Dice { Dice { rng: random.new(seed) } }
pub fn Dice.below(edit self, limit: Int) -> Int { @rng.below(limit) }
pub fn Dice.pick<T: Copy + Owned>(edit self, choices: [T]) -> T { choices[@below(choices.size)] }
