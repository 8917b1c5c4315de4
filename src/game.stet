// The rules of one show. The deal is private to this module, so all that a guest can learn of it
// comes from `view`, from what a move returns, and from `ending`.
import ./command { Name }
import ./deal { Deal }
import ./story { Picture, contains_all, progress }

data Seat { name: Name }

// A guest is known by their index, which is the same in `seats` and in the deal's stories.
pub type Game { deal: Deal, seats: List<Seat>, slides: List<Picture> = [], turn: Size = 0 }
  claim @seats.size == @deal.stories.size and @turn < @seats.size
  claim @slides.size <= @deal.slots

pub type Refusal = show_is_over | not_your_turn(Name)

pub Refusal is Shown {
  fn text(self) -> Text {
    match self {
      :show_is_over => "The show is over."
      :not_your_turn(name) => "It's {name}'s turn."
    }
  }
}

pub fn new(names: [Name], take dealt: Deal) -> Game {
  require names.size == dealt.stories.size
  claim result.slides.is_empty() and result.deal == dealt

  Game { deal: dealt, seats: names.map(name => Seat { name }) }
}

pub fn Game.find_guest(self, name: Str) -> Size? { @seats.find_where(seat => seat.name == name) }

// Progress is worked out from the slides, so the two can never disagree.
fn Game.told(self, guest: Size) -> Size { story.told_count(@deal.stories[guest], @slides) }

fn Game.has_finished(self, guest: Size) -> Bool { @told(guest) == @deal.stories[guest].size }

fn Game.is_won(self) -> Bool {
  claim result == contains_all(@slides, @deal.stories)

  prove every each in @deal.stories {
    story.contains(@slides, each) == (progress(each, @slides) == each.size)
  } by {
    story.finishes_if_contained(each, @slides)
  }

  @deal.stories.all(each => story.told_count(each, @slides) == each.size)
}

fn Game.is_over(self) -> Bool { @is_won() or @slides.size == @deal.slots }

// Puts a picture in the next slot, and returns the guests whose stories it advanced.
pub fn Game.show(edit self, guest: Size, slide: Picture) -> List<Name> {
  claim succeeds == (guest == old @turn and not (old self).is_over())
  claim if fails { self == old self }
  claim if succeeds {
    self == Game { ..old self, slides: old @slides + [slide], turn: @turn }
  }

  // A story advances by one memory if that memory is the slide, and otherwise stays where it is.
  claim if succeeds {
    every each in @deal.stories {
      told = progress(each, old @slides)
      progress(each, @slides) == if each.get(told) == slide { told + 1 } else { told }
    }
  }

  if @is_over() { fail Refusal.show_is_over }
  if guest != @turn { fail Refusal.not_your_turn(@seats[@turn].name) }

  var served = List<Name>()
  for other, seat in @seats {
    if @deal.stories[other].get(@told(other)) == slide { served.push(seat.name) }
  }

  @slides.push(slide)
  @turn = @next_turn()
  served
}

// A guest whose story is complete could only guess, so their turn is skipped.
fn Game.next_turn(self) -> Size {
  claim result < @seats.size

  order = List.filled_by(@seats.size, i => (@turn + 1 + i) % @seats.size)
  order.first_where(guest => not @has_finished(guest)) else @turn
}

// A memory as one guest sees it. An `own` memory is hidden from the others.
pub type Card = told(Picture) | own(Picture) | hidden

pub data Row { name: Name, cards: List<Card> }

pub data View { viewer: Size, rows: List<Row>, turn: Size, slots: Size, slots_used: Size }

pub fn Game.view(self, viewer: Size) -> View {
  claim result.rows.size == @seats.size

  // Nobody else sees a memory that is still to come.
  claim every guest, row in result.rows {
    every at, card in row.cards {
      if guest != viewer and at >= progress(@deal.stories[guest], @slides) { card is :hidden }
    }
  }

  rows = List.filled_by(@seats.size, guest => Row {
    name: @seats[guest].name,
    cards: List.filled_by(@deal.stories[guest].size, at => @card(viewer, guest, at)),
  })

  View { viewer, rows, turn: @turn, slots: @deal.slots, slots_used: @slides.size }
}

fn Game.card(self, viewer: Size, guest: Size, at: Size) -> Card {
  memory = @deal.stories[guest][at]
  if at < @told(guest) { :told(memory) } else if guest == viewer { :own(memory) } else { :hidden }
}

pub data Ending { is_won: Bool, names: List<Name>, deal: Deal, slides: List<Picture> }

// Everything is revealed, but only once the show is over.
pub fn Game.ending(self) -> Ending? {
  claim (result is not none)
    == (contains_all(@slides, @deal.stories) or @slides.size == @deal.slots)
  claim if result is some(ending) {
    ending.deal == @deal
      and ending.slides == @slides
      and ending.is_won == contains_all(@slides, @deal.stories)
  }

  if not @is_over() { return none }
  Ending { is_won: @is_won(), names: @seats.map(seat => seat.name), deal: @deal, slides: @slides }
}
