// Random choices in a scene.

import random { Rng }

// A scene is slow, so it has only a few seeds.
pub type Seed = Int where 0 <= it < 16

pub fn one_of<T: Copy>(edit rng: Rng, items: [T]) -> T { items[rng.below(items.size)] }
