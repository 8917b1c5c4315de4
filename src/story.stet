// Stories, and how a run of slides tells them.

pub table Picture | caption: Str {
  school          | "the first day at school"
  seaside         | "a windy week at the seaside"
  job             | "a new job, in a borrowed suit"
  dog             | "a dog that ate the cake"
  house           | "the keys to a crooked house"
  baby            | "a baby, asleep at last"
  dance           | "a dance in the village hall"
  train           | "the night train to somewhere"
}

pub fn names(pictures: [Picture]) -> List<Text> { pictures.map(picture => "{picture.name}") }

// A guest's memories, in the order that they happened.
pub type Story = List<Picture>

// Whether striking out some of a show's slides can leave exactly the story. This is what every
// claim means by "contains", and the code never calls it.
pub spec fn contains(show: [Picture], story: [Picture]) -> Bool {
  memory = story.last() else return true
  slide = show.last() else return false
  earlier = show[..show.size - 1]
  contains(earlier, story) or (slide == memory and contains(earlier, story[..story.size - 1]))
}

pub spec fn contains_all(show: [Picture], stories: [Story]) -> Bool {
  every story in stories { contains(show, story) }
}

// How many of a story's memories have been told once a slide is shown, if `told` had been before.
pub fn advance(story: [Picture], told: Size, slide: Picture) -> Size {
  if story.get(told) == slide { told + 1 } else { told }
}

// How many of a story's memories a show tells.
pub fn told_count(story: [Picture], show: [Picture]) -> Size {
  claim result == progress(story, show)

  var told: Size = 0
  for slide in show { told = advance(story, told, slide) }

  told
}

pub spec fn progress(story: [Picture], show: [Picture]) -> Int {
  claim 0 <= result <= story.size

  slide = show.last() else return 0
  told = progress(story, show[..show.size - 1])
  if told < story.size and story[told] == slide { told + 1 } else { told }
}

// Taking each memory at its first chance loses nothing: a show tells as much of a story as it
// contains.
pub proof fn tells_what_it_contains(story: [Picture], show: [Picture], count: Int) {
  require 0 <= count <= story.size
  claim contains(show, story[..count]) == (count <= progress(story, show))

  if show.size > 0 and count > 0 {
    tells_what_it_contains(story, show[..show.size - 1], count)
    tells_what_it_contains(story, show[..show.size - 1], count - 1)
  }
}

pub proof fn finishes_if_contained(story: [Picture], show: [Picture]) {
  claim contains(show, story) == (progress(story, show) == story.size)

  tells_what_it_contains(story, show, story.size)
}

// Stories that begin alike are told alike, until one of them is told further than that.
pub proof fn begin_alike(a: [Picture], b: [Picture], show: [Picture], count: Int) {
  require 0 <= count <= a.size and count <= b.size and every at in 0..count { a[at] == b[at] }
  claim min(progress(a, show), count) == min(progress(b, show), count)

  if show.size > 0 { begin_alike(a, b, show[..show.size - 1], count) }
}

expect told_count([:school, :dog], [:school, :job, :dog]) == 2
expect told_count([:school, :dog], [:dog, :school]) == 1
expect told_count([:dog, :dog], [:dog]) == 1
expect told_count([:dog], [:dog, :dog]) == 1
expect told_count([], [:dog]) == 0
