// Leaving a show, coming back, and being released.
part of game

// The guest's story stays in the show, with its secrets, and slides still move it.
pub fn Game.leave(edit self, guest: Size, now: MonotonicTime) {
  require @seats[guest].kind is :person
  claim self == Game { ..old self, seats: @seats, turn: @turn, turn_began: @turn_began }
  claim every other, seat in @seats {
    if other != guest { seat == (old @seats)[other] }
  }

  claim @seats[guest] == Seat { ..(old @seats)[guest], presence: :away(now) }
  claim if guest == old @turn {
    is_next_turn(@seats, @deal, @slides, guest, @turn, none) and @turn_began == now
  } else {
    @turn == old @turn and @turn_began == old @turn_began
  }

  @seats[guest].presence = :away(now)
  if @turn == guest {
    @turn = next_turn(@seats, @deal, @slides, @turn)
    @turn_began = now
  }
}

// The seat that a person may come back to, which is theirs until it's released.
pub fn Game.find_kept_seat(self, name: Str) -> Size? {
  claim (result is not none) == any seat in @seats {
    seat.name == name and seat.kind is :person and seat.presence is :here | :away(_)
  }

  guest = try @find_guest(name)
  if @seats[guest].is_computer() or @seats[guest].presence is :released { none } else { guest }
}

pub proof fn Game.has_room_for(self, present: [Name], name: Name) {
  require are_different(present) and not present.has(name)
  require every other in present { @is_person_here(other) or @is_computer(other) }
  claim if @find_guest(name) is not none { present.size < 5 }

  if @find_guest(name) is not none {
    pigeonhole(present + [name], each => each, @seats.map(seat => seat.name))
  }
}

pub fn Game.come_back(edit self, guest: Size) {
  require @seats[guest].kind is :person
  claim self == Game { ..old self, seats: @seats, turn: @turn }
  claim every other, seat in @seats {
    before = (old @seats)[other]
    seat == if other == guest { Seat { ..before, presence: :here } } else { before }
  }

  // Coming back never moves the turn while anyone else is here.
  claim if any seat in old @seats { seat.is_person_here() } { @turn == old @turn }

  if not @seats.any(seat => seat.is_person_here()) { @turn = guest }
  @seats[guest].presence = :here
}

// Gives up on the named guest, and turns their story face up so that the others can finish it. They
// have to be away, or else to be holding the turn again after a skip.
pub fn Game.release(edit self, asker: Size, name: Str, now: MonotonicTime) {
  spec holder = (old @seats)[old @turn]
  spec is_holding_up =
    holder.name == name and holder.is_person_here() and holder.is_skipped and asker != old @turn
  claim succeeds
    == if is_holding_up {
      now - old @turn_began >= 120s
    } else {
      any seat in old @seats {
        seat.name == name and seat.presence is :away(since) and now - since >= 120s
      }
    }

  claim if fails { identical(self, old self) }
  claim self == Game {
    ..old self,
    seats: @seats,
    turn: @turn,
    turn_began: @turn_began,
    is_hopeless: @is_hopeless,
  }

  // Every guest keeps their place at the table, even the one who is released.
  claim every other: Name { @find_guest(other) == (old self).find_guest(other) }

  // The turn passes as if they had left.
  claim if succeeds and holder.name == name {
    is_next_turn(@seats, @deal, @slides, old @turn, @turn, none) and @turn_began == now
  } else {
    @turn == old @turn and @turn_began == old @turn_began
  }

  claim every guest, seat in old @seats {
    if succeeds and seat.name == name {
      @seats[guest] == Seat { ..seat, presence: :released, face_up: @seats[guest].face_up }
        and adds_run(seat.face_up, @seats[guest].face_up, 0, @deal.stories[guest].size)
    } else {
      @seats[guest] == seat
    }
  }

  guest = @find_kept_seat(name) else fail Refusal.cannot_be_released
  since = match @seats[guest].presence {
    :away(left) => left
    :here if guest == @turn and guest != asker and @seats[guest].is_skipped => @turn_began
    :here | :released => fail Refusal.cannot_be_released
  }

  if too_soon(@seats[guest].name, now - since) is some(refusal) { fail refusal }

  @leave(guest, now)
  @seats[guest].presence = :released
  turn_face_up(edit @seats[guest].face_up, 0, @deal.stories[guest].size)
  @is_hopeless = looks_hopeless(@seats, @deal, @slides)
  proof warning_stays(old @seats, @seats, @deal, @slides, [])
}
