// Showing a slide, for a person or a computer.
part of game

pub spec fn Game.awaits_slide_from(self, name: Str) -> Bool {
  @seats[@turn].name == name
    and not contains_all(@slides, @deal.stories)
    and @slides.size < @deal.slots
}

// Puts a picture in the next slot, and returns the guests whose stories it advanced.
pub fn Game.show(edit self, guest: Size, slide: Picture, now: MonotonicTime) -> List<Name> {
  claim succeeds == (guest == old @turn and not (old self).is_over())
  claim if fails { identical(self, old self) }
  claim if fails refusal {
    refusal
      == if @is_over() { Refusal.show_is_over } else { Refusal.not_your_turn(@seats[@turn].name) }
  }

  claim if succeeds {
    self == Game {
      ..old self,
      seats: @seats,
      slides: old @slides + [slide],
      turn: @turn,
      turn_began: now,
      is_hopeless: @is_hopeless,
    } and is_next_turn(@seats, @deal, @slides, guest, @turn, none)
  }

  claim if succeeds {
    every other, seat in old @seats {
      @seats[other] == if other == guest { Seat { ..seat, is_skipped: false } } else { seat }
    }
  }

  // A story advances by one memory if that memory is the slide, and otherwise stays where it is.
  claim if succeeds {
    every each in @deal.stories {
      told = progress(each, old @slides)
      progress(each, @slides) == if each.get(told) == slide { told + 1 } else { told }
    }
  }

  // It names just the guests whose stories have got further, in the order of their seats.
  claim if succeeds { result == moved(old @seats, @deal, old @slides, @slides) }

  if @is_over() { fail Refusal.show_is_over }
  if guest != @turn { fail Refusal.not_your_turn(@seats[@turn].name) }

  var served = List<Name>()
  for other, seat in @seats {
    if @deal.stories[other].get(@told(other)) == slide { served.push(seat.name) }
  }

  @slides.push(slide)
  @seats[guest].is_skipped = false
  @turn = next_turn(@seats, @deal, @slides, @turn)
  @turn_began = now
  @is_hopeless = looks_hopeless(@seats, @deal, @slides)
  proof warning_stays(old @seats, @seats, @deal, old @slides, [slide])
  served
}

spec fn moved(seats: [Seat], dealt: Deal, before: [Picture], after: [Picture]) -> [Name] {
  range_list(0, min(seats.size, dealt.stories.size))
    .filter(guest => progress(dealt.stories[guest], after) > progress(dealt.stories[guest], before))
    .map(guest => seats[guest].name)
}

pub data Slide { shown_by: Name, picture: Picture, served: List<Name> }

// Computers don't play to an empty room.
pub fn Game.awaits_computer(self) -> Bool {
  @seats[@turn].is_computer() and not @is_over() and @seats.any(seat => seat.is_person_here())
}

// Plays each computer that the turn reaches, until it's a person's turn or the show is over.
pub fn Game.play_computers(edit self, now: MonotonicTime) -> List<Slide> {
  claim not @awaits_computer()
  claim self == Game {
    ..old self,
    seats: @seats,
    slides: @slides,
    turn: @turn,
    turn_began: @turn_began,
    is_hopeless: @is_hopeless,
  }

  claim every guest, seat in old @seats {
    @seats[guest] == seat
      or (seat.is_computer() and @seats[guest] == Seat { ..seat, is_skipped: false })
  }

  claim if (old self).awaits_computer() {
    @turn_began == now
  } else {
    self == old self and result.is_empty()
  }

  claim (old self).leads_to(result, @slides, @turn)

  // Each slide is chosen from what that computer can see just then.
  claim before Game.show(game, guest, picture, _) {
    last computer.choose(seen) returned chosen and chosen == picture and seen == game.view(guest)
  }

  spec before = self
  var played = List<Slide>()
  while @awaits_computer() {
    invariant before.leads_to(played, @slides, @turn)

    shown_by = @whose_turn()
    picture = computer.choose(@view(@turn)) else panic("it can see its own next memory")
    spec earlier = self
    served = @show(@turn, picture, now) catch _ { panic("it's the computer's turn") }
    proof skips_make_no_difference(before, earlier, self)
    played.push(Slide { shown_by, picture, served })
  }

  played
}

// Whether these are slides that computers showed, each on its own turn and with the guests that it
// moved, and they bring the show to `slides` and `turn`.
spec fn Game.leads_to(self, played: [Slide], slides: [Picture], turn: Int) -> Bool {
  claim if result { slides.size == @slides.size + played.size }

  latest = played.last() else return slides == @slides and turn == @turn
  guest = @find_guest(latest.shown_by) else return false
  if slides.last() != latest.picture { return false }
  earlier = slides[..slides.size - 1]
  @seats[guest].is_computer()
    and latest.served == moved(@seats, @deal, earlier, slides)
    and may_have_turn(@seats, @deal, slides, turn)
    and is_next_turn(@seats, @deal, slides, guest, turn, none)
    and @leads_to(played[..played.size - 1], earlier, guest)
}

// `leads_to` goes by the seats as they first were, though each slide may clear an `is_skipped`.
// That changes neither who the slide from `earlier` to `later` moved, nor whose turn follows.
proof fn skips_make_no_difference(first: Game, earlier: Game, later: Game) {
  require earlier.deal == first.deal and later.deal == first.deal
  require every guest, seat in first.seats {
    earlier.seats[guest].name == seat.name
      and later.seats[guest].kind == seat.kind
      and later.seats[guest].presence == seat.presence
  }

  claim moved(earlier.seats, earlier.deal, earlier.slides, later.slides)
    == moved(first.seats, first.deal, earlier.slides, later.slides)
  claim if is_next_turn(later.seats, later.deal, later.slides, earlier.turn, later.turn, none) {
    is_next_turn(first.seats, first.deal, later.slides, earlier.turn, later.turn, none)
  }

  claim may_have_turn(later.seats, later.deal, later.slides, later.turn)
    == may_have_turn(first.seats, first.deal, later.slides, later.turn)
  claim first.find_guest(earlier.whose_turn()) == earlier.turn
}
