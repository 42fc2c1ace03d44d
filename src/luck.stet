import random

pub fn happens(edit rng: random.Rng, percent: Int) -> Bool { rng.below(100) < percent }
