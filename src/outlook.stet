// When to warn that a show can't be won. This is given only what every guest knows, and never the
// deal itself, since a warning that went by anyone's secrets would be a free hint.
part outlook/proofs

import ./deal { Deal }
import ./shortest
import ./sketch { Show, Sketch, could_tell }
import ./story { Picture, Story, contains_all, progress }

// A story as everyone knows it. An untold memory is none while it's a secret.
pub data Known { told: Story, untold: List<Picture?> }

// Whether the show is lost, whatever the secrets are.
pub fn is_hopeless(stories: [Known], slides: [Picture], slots: Size, spare: Size) -> Bool {
  require slides.size <= slots
  claim result == is_evidently_lost(stories, slides, slots, spare)

  wasted(stories, slides) > spare
    or not sketch.can_fit(stories.map(known => known.sketch(slides)), slots - slides.size)
}

// How many fewer slides could have told all that has been told. However a show goes on, it will be
// at least this much longer than the shortest.
fn wasted(stories: [Known], slides: [Picture]) -> Int {
  slides.size - shortest.show_for(stories.map(known => known.told)).size
}

fn Known.sketch(self, slides: [Picture]) -> Sketch {
  claim result == @sketched(slides)

  List.filled_by(@untold.size, at => Picture.all.filter(picture => @could_be(at, picture, slides)))
}

// No story has a picture twice, and the next memory isn't one that the slides would have told.
fn Known.could_be(self, at: Size, picture: Picture, slides: [Picture]) -> Bool {
  if @untold[at] is some(memory) { return picture == memory }
  if @told.has(picture) or @untold.has(picture) { return false }
  at > 0 or story.told_count(@told + [picture], slides) <= @told.size
}
