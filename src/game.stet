// The rules of one show. The deal is private to this module, so all that a guest can learn of it
// comes from `view`, from what a move returns, and from `ending`.
part game/slides, game/turns, game/absences, game/hints, game/board
part privacy/game, outlook/game, winnable

import random
import ./command { Name }
import ./computer
import ./deal { Deal, Level }
import ./outlook { Known }
import ./solver
import ./story { Picture, Story, contains_all, progress }

pub type Kind = person | computer(invited: MonotonicTime)

pub data Guest { name: Name, kind: Kind = :person }

type Presence = here | away(since: MonotonicTime) | released

data Seat {
  name: Name,
  kind: Kind,
  presence: Presence = :here,
  is_skipped: Bool = false,   // since the guest's last slide
  face_up: Set<Int> = Set(),  // the indexes of the memories that were revealed before their slides
}

fn Seat.is_computer(self) -> Bool { @kind is :computer(_) }

fn Seat.is_person_here(self) -> Bool { @kind is :person and @presence is :here }

// A guest is known by their index, which is the same in `seats` and in the deal's stories.
pub type Game {
  deal: Deal,
  seats: List<Seat>,
  slides: List<Picture> = [],
  turn: Size = 0,
  turn_began: MonotonicTime,
  hints_used: Size = 0,
  is_hopeless: Bool,  // This is kept so that a board doesn't need a search.
}
  claim @seats.size == @deal.stories.size and @turn < @seats.size <= 5
  claim @slides.size <= @deal.slots
  claim @hints_used <= @seats.size  // The party shares one hint for each guest.

  // Only a person comes and goes.
  claim every seat in @seats { seat.kind is :person or seat.presence is :here }

  // Nobody waits for a guest who has left, or for a computer whose story is complete.
  claim may_have_turn(@seats, @deal, @slides, @turn)
    or every seat in @seats { not seat.is_person_here() }

  claim are_different(@seats.map(seat => seat.name))

  // The warning is up to date, and goes only by what everyone knows.
  claim @is_hopeless == is_evidently_lost(@seats, @deal, @slides)

  // Once it has come, it stays.
  claim every method { @is_hopeless or not old @is_hopeless }

  // Only a skip counts against a guest, and only a slide makes up for it.
  claim every method except [skip, show, play_computers] {
    every guest, seat in @seats { seat.is_skipped == (old @seats)[guest].is_skipped }
  }

  // Whatever else happens to a game, now or in a later version, it turns no memory face up.
  claim every method except [hint, release] {
    @deal == old @deal
      and every guest, seat in @seats { seat.face_up == (old @seats)[guest].face_up }
  }

pub spec fn are_different(names: [Name]) -> Bool {
  every i in 0..names.size {
    every j in 0..i { names[i] != names[j] }
  }
}

pub type Refusal =
  | show_is_over
  | not_your_turn(Name)
  | no_hints_left
  | not_needed(Picture)
  | already_known
  | own_turn
  | cannot_be_released
  | too_soon(Name, seconds: Int)

pub Refusal is Shown {
  fn text(self) -> Text {
    match self {
      :show_is_over => "The show is over."
      :not_your_turn(name) => "It's {name}'s turn."
      :no_hints_left => "There are no hints left."
      :not_needed(picture) => "You have no {picture} still to come."
      :already_known => "That hint would tell the others nothing new."
      :own_turn => "It's your own turn."
      :cannot_be_released => "Nobody by that name is waiting to come back."
      :too_soon(name, seconds) => "Give {name} {seconds.with_noun("more second")}."
    }
  }
}

pub fn new(guests: [Guest], take dealt: Deal, now: MonotonicTime) -> Game {
  require guests.size == dealt.stories.size and guests.size <= deal.max_guests
  proved require are_different(guests.map(guest => guest.name))
  claim result.slides.is_empty() and result.deal == dealt
  claim result.turn_began == now and result.hints_used == 0
  claim every at, seat in result.seats {
    seat.name == guests[at].name
      and seat.kind == guests[at].kind
      and seat.presence is :here
      and not seat.is_skipped
      and seat.face_up.is_empty()
  }

  // The first turn goes to the earliest person.
  claim guests[result.turn].kind is :person
    and every at in 0..result.turn { guests[at].kind is not :person }

  seats = guests.map(guest => Seat { name: guest.name, kind: guest.kind })
  turn = guests.find_where(guest => guest.kind is :person) else panic("a person starts each show")
  is_hopeless = looks_hopeless(seats, dealt, [])
  Game { deal: dealt, seats, turn, turn_began: now, is_hopeless }
}

pub fn Game.find_guest(self, name: Str) -> Size? { @seats.find_where(seat => seat.name == name) }

pub spec fn Game.is_person_here(self, name: Str) -> Bool {
  any seat in @seats { seat.name == name and seat.is_person_here() }
}

pub spec fn Game.is_computer(self, name: Str) -> Bool {
  any seat in @seats { seat.name == name and seat.is_computer() }
}

pub fn Game.find_computer(self, name: Str) -> Size? {
  @seats.find_where(seat => seat.name == name and seat.is_computer())
}

pub fn Game.name_of(self, guest: Size) -> Name { @seats[guest].name }

// Progress is worked out from the slides, so the two can never disagree.
fn Game.told(self, guest: Size) -> Size { story.told_count(@deal.stories[guest], @slides) }

fn Game.is_won(self) -> Bool {
  claim result == contains_all(@slides, @deal.stories)

  prove every each in @deal.stories {
    story.contains(@slides, each) == (progress(each, @slides) == each.size)
  } by {
    story.finishes_if_contained(each, @slides)
  }

  @deal.stories.all(each => story.told_count(each, @slides) == each.size)
}

fn Game.is_over(self) -> Bool { @is_won() or @slides.size == @deal.slots }
