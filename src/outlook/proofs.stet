// The rule for the warning, and proofs that it's never wrong and is never taken back.
part of outlook

pub spec fn is_evidently_lost(stories: [Known], slides: [Picture], slots: Int, spare: Int) -> Bool {
  has_wasted_too_many(stories, slides, spare) or not might_fit(stories, slides, slots - slides.size)
}

spec fn has_wasted_too_many(stories: [Known], slides: [Picture], spare: Int) -> Bool {
  any shorter: [Picture] {
    contains_all(shorter, stories.map(known => known.told)) and slides.size - shorter.size > spare
  }
}

spec fn might_fit(stories: [Known], slides: [Picture], slots_left: Int) -> Bool {
  any more: Show {
    more.slides.size <= slots_left
      and every known in stories { could_tell(more.slides, known.sketched(slides), 0) }
  }
}

spec fn Known.sketched(self, slides: [Picture]) -> Sketch {
  range_list(0, @untold.size).map(at => Picture.all.filter(picture => @allows(at, picture, slides)))
}

spec fn Known.allows(self, at: Int, picture: Picture, slides: [Picture]) -> Bool {
  if @untold.get(at) is some(some(memory)) { return picture == memory }
  not @told.has(picture)
    and not @untold.has(picture)
    and if at == 0 { progress(@told + [picture], slides) <= @told.size }
}

// Whether all that's known of a story is true of these memories.
spec fn Known.is_true_of(self, memories: [Picture], slides: [Picture]) -> Bool {
  deal.has_no_repeat(memories)
    and @told.size + @untold.size == memories.size
    and @told.size == progress(memories, slides)
    and @told == memories[..@told.size]
    and every at, memory in @untold { memory is none or memory == memories[@told.size + at] }
}

pub spec fn describes(stories: [Known], dealt: Deal, slides: [Picture]) -> Bool {
  stories.size == dealt.stories.size
    and every guest, known in stories { known.is_true_of(dealt.stories[guest], slides) }
}

pub spec fn can_be_won(dealt: Deal, slides: [Picture]) -> Bool {
  any more: Show {
    slides.size + more.slides.size <= dealt.slots
      and contains_all(slides + more.slides, dealt.stories)
  }
}

pub proof fn is_never_wrong(stories: [Known], dealt: Deal, slides: [Picture], more: [Picture]) {
  require describes(stories, dealt, slides)
  require slides.size + more.size <= dealt.slots and contains_all(slides + more, dealt.stories)
  claim not is_evidently_lost(stories, slides, dealt.slots, dealt.spare())

  // The winning show could begin with the shorter one instead, and would beat the shortest.
  prove every shorter: [Picture] {
    if contains_all(shorter, stories.map(known => known.told)) {
      shorter.size + more.size >= dealt.shortest.size
    }
  } by {
    prove every guest in 0..stories.size {
      story.contains(shorter + more, dealt.stories[guest])
    } by {
      story.finishes_if_contained(dealt.stories[guest], slides + more)
      tells_as_much(stories[guest], dealt.stories[guest], slides, shorter, more)
    }
  }

  spec winning = Show { slides: more }
  prove every guest in 0..stories.size {
    could_tell(winning.slides, stories[guest].sketched(slides), 0)
  } by {
    allows_the_truth(stories[guest], dealt.stories[guest], slides)
    keeps_up(stories[guest].sketched(slides), dealt.stories[guest], slides, more, [])
  }
}

// Whether every untold memory that was face up still is, or has been told since.
spec fn Known.keeps(self, earlier: Known) -> Bool {
  every at, memory in @untold {
    if memory is none {
      earlier.untold.get(at + @told.size - earlier.told.size) is some(none)
    }
  }
}

pub proof fn stays_lost(
  before: [Known],
  after: [Known],
  dealt: Deal,
  slides: [Picture],
  added: [Picture],
) {
  require describes(before, dealt, slides) and describes(after, dealt, slides + added)
  require every guest, known in after { known.keeps(before[guest]) }
  claim if is_evidently_lost(before, slides, dealt.slots, dealt.spare()) {
    is_evidently_lost(after, slides + added, dealt.slots, dealt.spare())
  }

  prove every shorter: [Picture] {
    if contains_all(shorter, before.map(known => known.told)) {
      contains_all(shorter + added, after.map(known => known.told))
    }
  } by {
    prove every guest in 0..after.size { story.contains(shorter + added, after[guest].told) } by {
      tells_as_much(before[guest], dealt.stories[guest], slides, shorter, added)
    }
  }

  prove every more: Show {
    if slides.size + added.size + more.slides.size <= dealt.slots
        and every known in after { could_tell(more.slides, known.sketched(slides + added), 0) } {
      might_fit(before, slides, dealt.slots - slides.size)
    }
  } by {
    spec longer = Show { slides: added + more.slides }
    prove every guest in 0..before.size {
      could_tell(longer.slides, before[guest].sketched(slides), 0)
    } by {
      spec memories = dealt.stories[guest]
      spec wide = before[guest].sketched(slides)
      spec narrow = after[guest].sketched(slides + added)
      allows_the_truth(before[guest], memories, slides)
      allows_no_more(before[guest], after[guest], memories, slides, added)
      is_no_harder(more.slides, narrow, 0, wide, wide.size - narrow.size)
      keeps_up(wide, memories, slides, added, more.slides)
    }
  }
}

proof fn allows_no_more(
  before: Known,
  after: Known,
  memories: [Picture],
  slides: [Picture],
  added: [Picture],
) {
  require before.is_true_of(memories, slides)
    and after.is_true_of(memories, slides + added)
    and after.keeps(before)

  spec moved = after.told.size - before.told.size
  claim moved >= 0
  claim every at in 0..after.untold.size {
    every picture: Picture {
      if after.allows(at, picture, slides + added) { before.allows(at + moved, picture, slides) }
    }
  }

  never_goes_back(memories, slides, added)
  allows_the_truth(before, memories, slides)
}

pub proof fn never_goes_back(memories: [Picture], slides: [Picture], added: [Picture]) {
  claim progress(memories, slides) <= progress(memories, slides + added)

  if added.size > 0 { never_goes_back(memories, slides, added[..added.size - 1]) }
}

// With no secrets left, any show that's lost is evidently so.
pub proof fn is_exact_without_secrets(stories: [Known], dealt: Deal, slides: [Picture]) {
  require describes(stories, dealt, slides)
    and not is_evidently_lost(stories, slides, dealt.slots, dealt.spare())
  require every known in stories {
    every memory in known.untold { memory is not none }
  }

  claim can_be_won(dealt, slides)

  prove every more: Show {
    if every known in stories { could_tell(more.slides, known.sketched(slides), 0) } {
      contains_all(slides + more.slides, dealt.stories)
    }
  } by {
    prove every guest in 0..stories.size {
      story.contains(slides + more.slides, dealt.stories[guest])
    } by {
      really_tells(stories[guest].sketched(slides), dealt.stories[guest], slides, more.slides)
      story.finishes_if_contained(dealt.stories[guest], slides + more.slides)
    }
  }
}

proof fn really_tells(sketch: Sketch, memories: [Picture], slides: [Picture], more: [Picture]) {
  spec skipped = memories.size - sketch.size

  require 0 <= skipped <= progress(memories, slides)
  require every at, choices in sketch {
    every picture: Picture { choices.has(picture) == (picture == memories[skipped + at]) }
  }

  claim if could_tell(more, sketch, progress(memories, slides) - skipped) {
    progress(memories, slides + more) == memories.size
  }

  if more.first() is some(slide) { really_tells(sketch, memories, slides + [slide], more[1..]) }
}

// A show that tells what the slides told can stand in for them, whatever follows.
proof fn tells_as_much(
  known: Known,
  memories: [Picture],
  slides: [Picture],
  other: [Picture],
  more: [Picture],
) {
  require known.is_true_of(memories, slides) and story.contains(other, known.told)
  claim story.contains(other + more, memories[..progress(memories, slides + more)])

  story.tells_what_it_contains(memories, other, known.told.size)
  stays_ahead(memories, other, slides, more)
}

proof fn stays_ahead(memories: [Picture], ahead: [Picture], behind: [Picture], more: [Picture]) {
  require progress(memories, ahead) >= progress(memories, behind)
  claim progress(memories, ahead + more) >= progress(memories, behind + more)

  if more.size > 0 { stays_ahead(memories, ahead, behind, more[..more.size - 1]) }
}

// Whether a sketch allows each of the last memories of a story.
spec fn ends_within(memories: [Picture], sketch: Sketch) -> Bool {
  sketch.size <= memories.size
    and every at, choices in sketch { choices.has(memories[memories.size - sketch.size + at]) }
}

proof fn allows_the_truth(known: Known, memories: [Picture], slides: [Picture]) {
  require known.is_true_of(memories, slides)
  claim ends_within(memories, known.sketched(slides))

  if memories.get(known.told.size) is some(next) {
    story.begin_alike(known.told + [next], memories, slides, known.told.size + 1)
  }
}

// Slides take a sketch at least as far as they take the story itself.
proof fn keeps_up(
  sketch: Sketch,
  memories: [Picture],
  slides: [Picture],
  added: [Picture],
  more: [Picture],
) {
  spec skipped = memories.size - sketch.size

  require ends_within(memories, sketch) and progress(memories, slides) >= skipped

  claim if could_tell(more, sketch, progress(memories, slides + added) - skipped) {
    could_tell(added + more, sketch, progress(memories, slides) - skipped)
  }

  if added.first() is some(slide) {
    keeps_up(sketch, memories, slides + [slide], added[1..], more)
    spec told = progress(memories, slides) - skipped
    is_no_harder(added[1..] + more, sketch, told, sketch, told + 1)
  }
}

// A sketch is no harder to tell for being further on, or for allowing more pictures.
proof fn is_no_harder(show: [Picture], narrow: Sketch, behind: Int, wide: Sketch, ahead: Int) {
  spec skipped = wide.size - narrow.size

  require skipped >= 0 and behind >= 0 and ahead >= behind + skipped
  require every at, choices in narrow {
    every picture in choices { wide[at + skipped].has(picture) }
  }

  claim if could_tell(show, narrow, behind) { could_tell(show, wide, ahead) }

  if show.first() is some(slide) and behind < narrow.size and ahead < wide.size {
    is_no_harder(
      show[1..],
      narrow,
      if narrow[behind].has(slide) { behind + 1 } else { behind },
      wide,
      if wide[ahead].has(slide) { ahead + 1 } else { ahead },
    )
  }
}
