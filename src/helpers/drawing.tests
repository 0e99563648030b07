// For the tests that draw their inputs from a seed.
import random { Rng }

pub fn pick<T: Copy>(edit rng: Rng, choices: [T]) -> T { copy choices[rng.below(choices.size)] }
