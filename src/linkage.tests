fn reach_of(pivot: Length, length: Length, roller: Diameter) -> Reach {
  Linkage { arm: Arm { pivot, length } }.reach(roller)
}

expect reach_of(50, 35, 8) == Reach { least: 12, most: 49 }
expect reach_of(26.5, 20, 8) == Reach { least: 3.5, most: 25.5 }
expect reach_of(2000, 2000, 8) == Reach { least: 1, most: 500 }

// An arm that's longer than the pivot's distance can't bring its roller to the center either.
expect reach_of(50, 70, 8) == Reach { least: 17, most: 49 }

// A short arm can't lift a large roller as far as the pivot. Half a thousandth counts at both ends.
expect reach_of(50, 10, 30.001) == Reach { least: 26, most: 43.999 }

expect reach_of(50, 2000, 8).message().contains("can't ride any radius")
expect reach_of(50, 1, 8).message().contains("from 46 to 46 mm")

// A lever that swings is named in the refusal, even if it can ride as much as one that slides.
expect reach_of(2000, 2000, 8).message().contains("The lever could ride radii from 1 to 500 mm")
expect Linkage {}.reach(8).message() == "That would need a radius outside 1 to 500 mm."
