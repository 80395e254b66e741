// Random choices for the tests.

import random

pub fn pick<T: Plain>(edit rng: random.Rng, choices: [T]) -> T { choices[rng.below(choices.size)] }

// A share from 0 to 1 that has nothing to do with its neighbors'.
pub fn scatter(x: Int, y: Int) -> F64 {
  var rng = random.new(1000 * y + x)
  rng.float()
}
