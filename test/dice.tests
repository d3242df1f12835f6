// What kitchens are drawn with. The same seed always gives the same rolls.
import random

pub type Dice { rng: random.Rng, pub readonly names: Int = 0 }

pub fn Dice.new(seed: Int) -> Dice { Dice { rng: random.new(u64(seed)) } }

pub fn Dice.between(edit self, low: Int, high: Int) -> Int { low + @rng.below(high - low + 1) }
pub fn Dice.one_in(edit self, chances: Int) -> Bool { @rng.below(chances) == 0 }
pub fn Dice.pick<T: Copy>(edit self, choices: [T]) -> T { choices[@rng.below(choices.size)] }

pub fn Dice.name(edit self, kind: Str) -> Text {
  @names += 1
  "{kind} {@names}"
}
