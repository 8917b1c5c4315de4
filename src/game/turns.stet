// Whose turn comes next, and skipping a guest who has had it for too long.
part of game

// How long the others have to wait for a guest before they may go on without them.
pub const patience = 2m

pub fn Game.whose_turn(self) -> Name { @seats[@turn].name }

// A guest whose story is complete could only guess, so the turn passes them by. But if the only
// stories left belong to guests who have gone, the people who are still here finish them.
fn next_turn(
  seats: [Seat],
  dealt: Deal,
  slides: [Picture],
  turn: Size,
  skipped: Size? = none,
) -> Size {
  require turn < seats.size
  claim result < seats.size
  claim if any guest in 0..seats.size {
    may_have_turn(seats, dealt, slides, guest) and guest != skipped
  } {
    may_have_turn(seats, dealt, slides, result) and result != skipped
  } else {
    result == turn
  }

  claim is_next_turn(seats, dealt, slides, turn, result, skipped)

  order = List.filled_by(seats.size, i => if turn + 1 + i < seats.size {
    turn + 1 + i
  } else {
    turn + 1 + i - seats.size
  })

  prove every guest in 0..seats.size {
    order[if guest > turn { guest - turn - 1 } else { guest + seats.size - turn - 1 }] == guest
  }

  at_table = order.filter(guest => seats[guest].presence is :here and guest != skipped)
  unfinished = at_table.first_where(
    guest => story.told_count(dealt.stories[guest], slides) < dealt.stories[guest].size
  )
  unfinished else at_table.first_where(guest => seats[guest].is_person_here()) else turn
}

// Nobody who may have the turn, unless they were skipped, should have come before `next`. Those
// with a story to finish come first, and among equals, the nearest after `turn`.
spec fn is_next_turn(
  seats: [Seat],
  dealt: Deal,
  slides: [Picture],
  turn: Int,
  next: Int,
  skipped: Size?,
) -> Bool {
  every other in 0..seats.size {
    if not may_have_turn(seats, dealt, slides, other) or other == skipped {
      true
    } else if is_unfinished(dealt, slides, other) == is_unfinished(dealt, slides, next) {
      places_after(turn, next, seats.size) <= places_after(turn, other, seats.size)
    } else {
      is_unfinished(dealt, slides, next)
    }
  }
}

spec fn may_have_turn(seats: [Seat], dealt: Deal, slides: [Picture], guest: Int) -> Bool {
  seats.get(guest) is some(seat)
    and seat.presence is :here
    and (seat.kind is :person or is_unfinished(dealt, slides, guest))
}

spec fn is_unfinished(dealt: Deal, slides: [Picture], guest: Int) -> Bool {
  dealt.stories.get(guest) is some(memories) and progress(memories, slides) < memories.size
}

// How many places round the table `guest` is from `turn`, who is the furthest from themselves.
spec fn places_after(turn: Int, guest: Int, guests: Int) -> Int {
  if guest > turn { guest - turn } else { guest + guests - turn }
}

// Passes the turn on from a guest who has had it for too long.
pub fn Game.skip(edit self, guest: Size, now: MonotonicTime) {
  claim succeeds == (guest != old @turn and now - old @turn_began >= 120s)
  claim if fails { identical(self, old self) }
  claim if fails refusal {
    refusal
      == if guest == @turn {
        Refusal.own_turn
      } else {
        too_soon(@seats[@turn].name, now - @turn_began)
      }
  }

  claim if succeeds {
    self == Game { ..old self, seats: @seats, turn: @turn, turn_began: now }
      and is_next_turn(@seats, @deal, @slides, old @turn, @turn, old @turn)
      and every other, seat in old @seats {
        @seats[other] == if other == old @turn { Seat { ..seat, is_skipped: true } } else { seat }
      }
  }

  // So nobody can keep the turn from those who are here.
  claim if succeeds and @seats.get(guest) is some(seat) and seat.is_person_here() {
    @turn != old @turn
  }

  if guest == @turn { fail Refusal.own_turn }
  if too_soon(@whose_turn(), now - @turn_began) is some(refusal) { fail refusal }

  @seats[@turn].is_skipped = true
  @turn = next_turn(@seats, @deal, @slides, @turn, skipped: @turn)
  @turn_began = now
}

// Returns a refusal until the others have waited long enough for this guest.
fn too_soon(name: Name, waited: Duration) -> Refusal? {
  claim (result is none) == (waited >= 120s)

  // The wait that it asks for is enough, and a second less wouldn't be.
  claim if result is some(refusal) {
    refusal is :too_soon(who, seconds)
      and who == name
      and if waited >= 0s {
        0 <= waited.micros() + (seconds - 120) * 1_000_000 < 1_000_000
      }
  }

  if waited >= patience { return none }
  Refusal.too_soon(name, (patience - waited).round_up(1s).seconds())
}
