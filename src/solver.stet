// Looks for a way for the people to win a deal, knowing every story. Trying each move on a Game
// would be too slow, so this keeps its own count of the turns and hints. Nothing relies on that,
// since what it finds is then played on the real Game.
import ./computer
import ./deal { Deal }
import ./game { Guest, Step, hint_size }
import ./story { Picture, Story }

// Other parties wait while one is dealt to, so a search gives up once it has tried this many.
const max_positions = 500

// Only plain hints are tried, so everyone knows the first `public` memories of each story.
data Position {
  told: List<Size>,
  public: List<Size>,
  turn: Size,
  slots_left: Size,
  hints_left: Size,
}

type Search {
  stories: List<Story>,
  is_computer: List<Bool>,
  tried: Set<Position> = Set(),
  slides_needed: Map<List<Size>, Size> = Map(),  // by how much of each story has been told
}

pub fn find_win(guests: [Guest], dealt: Deal, first_turn: Size) -> List<Step>? {
  var search = Search {
    stories: dealt.stories,
    is_computer: guests.map(guest => guest.kind is :computer(_)),
  }

  search.win_from(Position {
    told: List.filled(guests.size, 0),
    public: List.filled(guests.size, 0),
    turn: first_turn,
    slots_left: dealt.slots,
    hints_left: guests.size,
  })
}

// allow(may-not-terminate): each level uses a slot or a hint.
fn Search.win_from(edit self, position: Position) -> List<Step>? {
  needed = @fewest_slides(position.told)
  if needed == 0 { return [] }
  if needed > position.slots_left { return none }
  if @tried.size == max_positions or not @tried.add(position) { return none }
  if @is_computer[position.turn] {
    return @win_from(@after_slide(position, @computer_choice(position)))
  }

  var slides = List<(Size, Picture)>()
  for slide in @next_memories(position.told) {
    slides.push((@fewest_slides(@advanced(position.told, slide)), slide))
  }

  for (_, slide) in slides.sorted_by(((left, _)) => left) {
    if @win_from(@after_slide(position, slide)) is some(rest) { return [Step.show(slide)] + rest }
  }

  if position.hints_left == 0 { return none }
  for guest in 0..@stories.size {
    var next = position
    next.public[guest] = min(next.public[guest] + hint_size, @stories[guest].size)
    next.hints_left -= 1
    if next.public != position.public and @win_from(next) is some(rest) {
      return [Step.hint(guest)] + rest
    }
  }

  none
}

fn Search.after_slide(self, position: Position, slide: Picture) -> Position {
  told = @advanced(position.told, slide)
  order = List.filled_by(told.size, i => (position.turn + 1 + i) % told.size)
  Position {
    told,
    public: List.filled_by(told.size, guest => max(position.public[guest], told[guest])),
    turn: order.first_where(guest => told[guest] < @stories[guest].size) else position.turn,
    slots_left: position.slots_left - 1,
    hints_left: position.hints_left,
  }
}

fn Search.computer_choice(self, position: Position) -> Picture {
  runs = List.filled_by(@stories.size, guest => {
    end = if guest == position.turn { @stories[guest].size } else { position.public[guest] }
    copy @stories[guest][position.told[guest]..end]
  })

  computer.choose_from(runs, position.turn) else panic("it can see its own next memory")
}

// The fewest slides that could finish every story, if all of them were chosen freely.
// allow(may-not-terminate): each level tells a memory.
fn Search.fewest_slides(edit self, told: List<Size>) -> Size {
  if @slides_needed.get(told) is some(needed) { return needed }

  var options = List<Size>()
  for slide in @next_memories(told) { options.push(1 + @fewest_slides(@advanced(told, slide))) }
  needed = options.min() else 0
  @slides_needed[told] = needed
  needed
}

fn Search.next_memories(self, told: [Size]) -> List<Picture> {
  var pictures = List<Picture>()
  for guest, memories in @stories {
    if memories.get(told[guest]) is some(memory) { pictures.push_unique(memory) }
  }

  pictures
}

fn Search.advanced(self, told: [Size], slide: Picture) -> List<Size> {
  List.filled_by(told.size, guest => story.advance(@stories[guest], told[guest], slide))
}
