// How a computer guest chooses a slide. It's given its own View, and never the game itself.
import ./game { Card, View }
import ./shortest
import ./story { Picture, Story }

// Returns none if it can't see anyone's next memory, not even its own.
pub fn choose(view: View) -> Picture? {
  runs = view.rows.map(row => known_run(row.cards))
  own_next = runs[view.viewer].first()
  choices = Picture.all.filter(picture => runs.any(run => run.first() == picture))
  choices.min_by(picture => (slides_after(runs, picture), own_next == picture, Int(picture)))
}

// A story's untold memories from the next one, stopping before the first that's hidden.
fn known_run(cards: [Card]) -> Story {
  var run = List<Picture>()
  for card in cards {
    match card {
      :told(_) => {}
      :face_up(memory) | :own(memory) => run.push(memory)
      :hidden => break
    }
  }

  run
}

// How many more slides the runs would need after this one.
fn slides_after(runs: [Story], slide: Picture) -> Size {
  shortest.show_for(runs.map(run => copy run[story.advance(run, 0, slide)..])).size
}
