// The page's state, and everything that a person can do to it.
import random { Rng }
import ./lake { Lake }
import ./patterns { Pattern }

pub var lake = fresh_lake(Pattern.gown)

fn new_rng() -> Rng { random.new(Random.below(1 << 30)) }

fn fresh_lake(pattern: Pattern) -> Lake {
  var rng = new_rng()
  Lake(pattern.sketch().to_dress(), edit rng)
}
