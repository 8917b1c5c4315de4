// Stories that are only partly known, and whether they could fit into a number of slots.
import ./story { Picture }

// For each memory of a story, in order, the pictures that it could be.
pub type Sketch = List<List<Picture>>

// How many memories of each sketch have been told.
type Position = List<Size>

// Whether some show of at most `slots` slides could tell every sketch.
pub fn can_fit(sketches: [Sketch], slots: Size) -> Bool {
  var too_few = Map<Position, Size>()
  search(sketches, List.filled(sketches.size, 0), slots, edit too_few)
}

// `too_few` has the most slots that each position has been tried with in vain.
fn search(
  sketches: [Sketch],
  position: Position,
  slots: Size,
  edit too_few: Map<Position, Size>,
) -> Bool {
  var is_finished = true
  for i, sketch in sketches {
    if sketch.size - position[i] > slots { return false }
    if position[i] < sketch.size { is_finished = false }
  }

  if is_finished { return true }
  if too_few.get(position) is some(tried) and slots <= tried { return false }

  for slide in Picture.all {
    next = List.filled_by(sketches.size, i => advance(sketches[i], position[i], slide))
    if next != position and search(sketches, next, slots - 1, edit too_few) { return true }
  }

  too_few[position] = slots
  false
}

// A slide tells a memory if it could be that memory.
fn advance(sketch: Sketch, told: Size, slide: Picture) -> Size {
  if sketch.get(told) is some(choices) and choices.has(slide) { told + 1 } else { told }
}
