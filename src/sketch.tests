import random
import ./shortest
import ./story { Story }

expect can_fit([], 0) and can_fit([[], []], 0)
expect not can_fit([[[]]], 9)

test "sketches that each fit may not fit together" {
  sketches: List<Sketch> = [[[:train], [:school]], [[:school], [:train]]]
  expect can_fit(sketches, 3) and not can_fit(sketches, 2)
}

test "an uncertain memory shares a slide only with a picture that it could be" {
  expect can_fit([[[:dog], [:job]], [[:baby, :dog], [:job, :house]]], 2)
  expect not can_fit([[[:dog], [:job]], [[:baby, :job], [:job, :house]]], 2)
}

// Every story that the sketch could be.
fn fillings(sketch: [List<Picture>]) -> List<Story> {
  choices = sketch.last() else return [[]]
  fillings(sketch[..sketch.size - 1]).flat_map(start => choices.map(last => start + [last]))
}

test "three sketches fit just when some stories that they could be do" (seed: u32) {
  var rng = random.new(seed), sketches = List<Sketch>()
  for _ in 0..3 {
    sketches.push(List.filled_by(rng.below(4), _ => rng.sample(Picture.all[..5], 1 + rng.below(2))))
  }

  var fewest = 9
  for a in fillings(sketches[0]) {
    for b in fillings(sketches[1]) {
      for c in fillings(sketches[2]) { fewest = min(fewest, shortest.show_for([a, b, c]).size) }
    }
  }

  for slots in 0..=9 { expect can_fit(sketches, slots) == (slots >= fewest) }
}
