type Few = school | seaside | dog
type Short = List<Few> where it.size <= 3
type Family = List<Short> where it.size <= 3

fn as_story(memories: [Few]) -> Story {
  memories.map(memory => Picture.from_name(memory.name) else panic("each is a picture"))
}

fn is_within(memories: [Picture], show: [Picture]) -> Bool {
  var rest = show
  for memory in memories { rest = rest[(rest.find(memory) else return false) + 1..] }
  true
}

// Tries every way of adding `slots` slides to the show.
fn can_finish(stories: [Story], show: List<Picture>, slots: Int) -> Bool {
  if slots == 0 { return stories.all(memories => is_within(memories, show)) }
  as_story(Few.all).any(slide => can_finish(stories, show + [slide], slots - 1))
}

test "no show with one slide fewer contains every story" (family: Family) {
  stories = family.map(memories => as_story(memories))
  show = show_for(stories)
  expect stories.all(memories => is_within(memories, show))
  expect show.is_empty() or not can_finish(stories, [], show.size - 1)
}

test "showing the picture that most guests need next isn't always best" {
  show = show_for([[:dog], [:dog], [:school, :dog]])
  expect show == [:school, :dog]
}

expect show_for([]).is_empty()
expect show_for([[], [:dog, :dog]]) == [:dog, :dog]
expect show_for([[:school, :job, :dog], [:dog, :job, :school]]).size == 5
