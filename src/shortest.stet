// Finds a shortest show that contains every story, by a breadth-first search.
import ./story { Picture, Story, contains_all, progress }

// How many memories of each story have been told. Two shows that reach the same position can be
// finished in the same ways, so the search keeps only the first.
type Position = List<Size>

// The positions that the latest slide reached for the first time, each with a show that reaches it.
type Frontier = Map<Position, List<Picture>>

pub spec fn is_shortest(show: [Picture], stories: [Story]) -> Bool {
  contains_all(show, stories) and every other: [Picture] {
    if contains_all(other, stories) { show.size <= other.size }
  }
}

pub fn show_for(stories: [Story]) -> List<Picture> {
  claim is_shortest(result, stories)

  start: Position = List.filled(stories.size, 0)
  finish: Position = stories.map(each => each.size)
  var seen = Set<Position>(), frontier: Frontier = Map()
  seen.add(start)
  frontier[start] = []
  spec var depth = 0
  prove start == position_after(stories, [])
  prove every show: [Picture] {
    contains_all(show, stories) == (position_after(stories, show) == finish)
  } by {
    finish_means_contained(stories, show, finish)
  }

  loop {
    invariant depth >= 0 and is_sound(stories, frontier) and is_complete(stories, seen, depth)
    invariant every _, show in frontier { show.size == depth }
    invariant every position in seen {
      frontier.has(position) or (position != finish and is_explored(stories, seen, position))
    }

    invariant every show: [Picture] {
      if show.size < depth { not contains_all(show, stories) }
    }

    if frontier.get(finish) is some(show) { return show }
    spec before = seen
    spec explored = frontier
    frontier = extend(stories, frontier, edit seen)
    prove every position in before { seen.has(position) }
    prove every position in before { is_explored(stories, seen, position) } by {
      if not explored.has(position) { stays_explored(stories, before, seen, position) }
    }

    prove every show: [Picture] {
      if 0 < show.size <= depth + 1 { seen.has(position_after(stories, show)) }
    } by {
      one_more_slide(stories, show)
    }

    spec depth += 1
  }
}

// Tries each picture after each show of the frontier, and keeps those that reach somewhere new.
fn extend(stories: [Story], frontier: Frontier, edit seen: Set<Position>) -> Frontier {
  proved require is_sound(stories, frontier)
  claim is_sound(stories, result) and is_one_longer(result, frontier)
  claim every position: Position {
    seen.has(position) == ((old seen).has(position) or result.has(position))
  }

  claim every position, _ in frontier { is_explored(stories, seen, position) }

  var found: Frontier = Map()
  for position, show in frontier {
    invariant is_sound(stories, found) and is_one_longer(found, frontier)
    invariant every other: Position {
      seen.has(other) == ((old seen).has(other) or found.has(other))
    }

    invariant every other, _ in frontier { _rest.has(other) or is_explored(stories, seen, other) }

    spec before = seen
    for at, slide in Picture.all {
      invariant is_sound(stories, found) and is_one_longer(found, frontier)
      invariant every other: Position {
        seen.has(other) == ((old seen).has(other) or found.has(other))
      }

      invariant every other in before { seen.has(other) }
      invariant every tried in Picture.all[..at] { seen.has(stepped(stories, position, tried)) }

      next = step(stories, position, slide)
      proof one_more_slide(stories, show + [slide])
      if seen.add(next) { found[next] = show + [slide] }
    }
  }

  found
}

fn step(stories: [Story], position: Position, slide: Picture) -> Position {
  require position.size == stories.size
  claim result == stepped(stories, position, slide)

  List.filled_by(stories.size, i => story.advance(stories[i], position[i], slide))
}

spec fn stepped(stories: [Story], position: [Int], slide: Picture) -> [Int] {
  range_list(0, stories.size).map(i => {
    told = position.get(i) else 0
    if stories[i].get(told) == slide { told + 1 } else { told }
  })
}

spec fn position_after(stories: [Story], show: [Picture]) -> [Int] {
  stories.map(each => progress(each, show))
}

spec fn is_sound(stories: [Story], frontier: Frontier) -> Bool {
  every position, show in frontier { position == position_after(stories, show) }
}

spec fn is_one_longer(found: Frontier, frontier: Frontier) -> Bool {
  every _, show in found {
    any _, earlier in frontier { show.size == earlier.size + 1 }
  }
}

// No show of at most `depth` slides reaches a position that hasn't been seen.
spec fn is_complete(stories: [Story], seen: Set<Position>, depth: Int) -> Bool {
  every show: [Picture] {
    if show.size <= depth { seen.has(position_after(stories, show)) }
  }
}

spec fn is_explored(stories: [Story], seen: Set<Position>, position: Position) -> Bool {
  every slide: Picture { seen.has(stepped(stories, position, slide)) }
}

proof fn finish_means_contained(stories: [Story], show: [Picture], finish: [Int]) {
  require finish == stories.map(each => each.size)
  claim contains_all(show, stories) == (position_after(stories, show) == finish)

  prove every each in stories {
    story.contains(show, each) == (progress(each, show) == each.size)
  } by {
    story.finishes_if_contained(each, show)
  }
}

proof fn one_more_slide(stories: [Story], show: [Picture]) {
  claim if show.last() is some(slide) {
    position_after(stories, show)
      == stepped(stories, position_after(stories, show[..show.size - 1]), slide)
  }
}

proof fn stays_explored(
  stories: [Story],
  before: Set<Position>,
  after: Set<Position>,
  position: Position,
) {
  require is_explored(stories, before, position)
  require every other in before { after.has(other) }
  claim is_explored(stories, after, position)

  // Without this step, the proof takes half a minute.
  prove every slide: Picture { after.has(stepped(stories, position, slide)) }
}
