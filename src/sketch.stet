// Stories that are only partly known, and whether they could fit into a number of slots.
import ./story { Picture }

// For each memory of a story, in order, the pictures that it could be.
pub type Sketch = List<List<Picture>>

// How many memories of each sketch have been told.
type Position = List<Size>

// Claims range over this, since its list has no limit on its size.
pub spec data Show { slides: List<Picture> }

// Whether a show could tell the rest of a sketch, once `told` of its memories have been.
pub spec fn could_tell(show: [Picture], sketch: Sketch, told: Int) -> Bool {
  claim if result and told >= 0 { sketch.size - told <= show.size }

  choices = sketch.get(told) else return true
  slide = show.first() else return false
  could_tell(show[1..], sketch, if choices.has(slide) { told + 1 } else { told })
}

pub fn can_fit(sketches: [Sketch], slots: Size) -> Bool {
  claim result == any show: Show {
    show.slides.size <= slots and every sketch in sketches { could_tell(show.slides, sketch, 0) }
  }

  var too_few = Map<Position, Size>()
  search(sketches, List.filled(sketches.size, 0), slots, edit too_few)
}

// `too_few` has the most slots that each position has been tried with in vain.
fn search(
  sketches: [Sketch],
  position: Position,
  slots: Size,
  edit too_few: Map<Position, Size>,
) -> Bool {
  require position.size == sketches.size
  proved require every other, tried in too_few { not fits(sketches, other, tried) }
  claim every other, tried in too_few { not fits(sketches, other, tried) }
  claim result == fits(sketches, position, slots)
  claim terminates

  var is_finished = true
  for i, sketch in sketches {
    if sketch.size - position[i] > slots { return false }
    if position[i] < sketch.size { is_finished = false }
  }

  if is_finished { return true }
  if too_few.get(position) is some(tried) and slots <= tried { return false }

  for at, slide in Picture.all {
    invariant every other, tried in too_few { not fits(sketches, other, tried) }
    invariant every tried in Picture.all[..at] { is_no_use(sketches, position, slots, tried) }

    next = List.filled_by(sketches.size, i => advance(sketches[i], position[i], slide))
    prove next == stepped(sketches, position, slide)
    proof one_slide_first(sketches, position, slots, slide)

    // allow(deep-input): each level tells a memory, and a deal has thirty at most.
    if next != position and search(sketches, next, slots - 1, edit too_few) { return true }
  }

  prove every show: Show {
    if show.slides.size <= slots { not finishes(show.slides, sketches, position) }
  } by {
    dead_end(sketches, position, slots, show.slides)
  }

  too_few[position] = slots
  false
}

// A slide tells a memory if it could be that memory.
fn advance(sketch: Sketch, told: Size, slide: Picture) -> Size {
  if sketch.get(told) is some(choices) and choices.has(slide) { told + 1 } else { told }
}

spec fn finishes(show: [Picture], sketches: [Sketch], position: [Int]) -> Bool {
  every i, sketch in sketches { could_tell(show, sketch, position.get(i) else 0) }
}

spec fn fits(sketches: [Sketch], position: [Int], slots: Int) -> Bool {
  any show: Show {
    show.slides.size <= slots and finishes(show.slides, sketches, position)
  }
}

spec fn stepped(sketches: [Sketch], position: [Int], slide: Picture) -> [Int] {
  range_list(0, sketches.size).map(i => {
    told = position.get(i) else 0
    if sketches[i].get(told) is some(choices) and choices.has(slide) { told + 1 } else { told }
  })
}

spec fn is_no_use(sketches: [Sketch], position: [Int], slots: Int, slide: Picture) -> Bool {
  next = stepped(sketches, position, slide)
  next == position or not fits(sketches, next, slots - 1)
}

proof fn first_slide(sketches: [Sketch], position: [Int], show: [Picture]) {
  require show.size > 0
  claim finishes(show, sketches, position)
    == finishes(show[1..], sketches, stepped(sketches, position, show[0]))
}

proof fn one_slide_first(sketches: [Sketch], position: [Int], slots: Int, slide: Picture) {
  claim if fits(sketches, stepped(sketches, position, slide), slots - 1) {
    fits(sketches, position, slots)
  }

  prove every show: Show {
    if show.slides.size <= slots - 1
        and finishes(show.slides, sketches, stepped(sketches, position, slide)) {
      fits(sketches, position, slots)
    }
  } by {
    spec longer = Show { slides: [slide] + show.slides }
    first_slide(sketches, position, longer.slides)
  }
}

proof fn dead_end(sketches: [Sketch], position: [Int], slots: Int, show: [Picture]) {
  require not finishes([], sketches, position) and show.size <= slots
  require every slide: Picture { is_no_use(sketches, position, slots, slide) }
  claim not finishes(show, sketches, position)

  if show.size > 0 {
    first_slide(sketches, position, show)
    dead_end(sketches, position, slots, show[1..])
  }
}
