// How a computer guest chooses a slide. It's given its own View, and never the game itself.
import ./game { Card, View }
import ./shortest { is_shortest }
import ./story { Picture, Story }

// Returns none if it can't see anyone's next memory, not even its own.
pub fn choose(view: View) -> Picture? {
  spec known = view.rows.map(row => known_run(row.cards))
  claim (result is none) == every run in known { run.is_empty() }
  claim if result is some(chosen) {
    begins_run(known, chosen) and every other: Picture {
      if other != chosen and begins_run(known, other) {
        is_better(known, known[view.viewer].first(), chosen, other)
      }
    }
  }

  choose_from(view.rows.map(row => known_run(row.cards)), view.viewer)
}

// The choice of the computer in seat `own`, given what it can see of each story's next memories.
pub fn choose_from(runs: [Story], own: Size) -> Picture? {
  own_next = runs[own].first()
  choices = Picture.all.filter(picture => runs.any(run => run.first() == picture))
  choices.min_by(picture => (slides_after(runs, picture), own_next == picture, Int(picture)))
}

spec fn begins_run(runs: [Story], picture: Picture) -> Bool {
  any run in runs { run.first() == picture }
}

// The shorter show wins, then a picture that isn't its own next memory, and then the earlier one.
spec fn is_better(runs: [Story], own_next: Picture?, chosen: Picture, other: Picture) -> Bool {
  if slides_after(runs, chosen) != slides_after(runs, other) {
    slides_after(runs, chosen) < slides_after(runs, other)
  } else {
    own_next == other or (own_next != chosen and Int(chosen) < Int(other))
  }
}

spec fn still_to_come(cards: [Card]) -> [Picture] {
  cards.filter_map(card => if card is :face_up(memory) | :own(memory) {
    some(memory)
  } else {
    none
  })
}

// A story's untold memories from the next one, stopping before the first that's hidden.
fn known_run(cards: [Card]) -> Story {
  claim result == still_to_come(cards[..cards.find(:hidden) else cards.size])

  var run = List<Picture>()
  for at, card in cards {
    invariant run == still_to_come(cards[..at]) and not cards[..at].has(:hidden)

    match card {
      :told(_) => {}
      :face_up(memory) | :own(memory) => run.push(memory)
      :hidden => break
    }
  }

  run
}

// How many more slides the runs would need after this one.
fn slides_after(runs: [Story], slide: Picture) -> Size {
  spec rest = runs.map(run => if run.first() == slide { copy run[1..] } else { run })
  claim any show: [Picture] { is_shortest(show, rest) and result == show.size }

  shortest.show_for(runs.map(run => copy run[story.advance(run, 0, slide)..])).size
}
