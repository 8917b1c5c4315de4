// Hints, which turn memories face up before their slides.
part of game

// How many memories in a row one hint reveals.
pub const hint_size = 3

// Reveals a run of the guest's memories, and returns it. It begins at `first`, or else at the first
// one that the others can't see. A hint doesn't need a turn, and doesn't use one.
pub fn Game.hint(edit self, guest: Size, first: Picture?) -> List<Picture> {
  claim if fails { identical(self, old self) }
  claim if succeeds {
    self == Game {
      ..old self,
      seats: @seats,
      hints_used: old @hints_used + 1,
      is_hopeless: @is_hopeless,
    } and @seats[guest] == Seat { ..(old @seats)[guest], face_up: @seats[guest].face_up }
  }

  claim every other, seat in @seats {
    if other != guest { seat == (old @seats)[other] }
  }

  // While the show is on and a hint is left, one is accepted exactly if it would tell a secret.
  spec before = old self
  spec size = before.deal.stories[guest].size
  spec is_allowed = not before.is_over() and before.hints_used < before.seats.size
  claim succeeds
    == (is_allowed and any start in 0..size {
      before.begins_hint(guest, first, start)
        and any at in start..min(start + 3, size) { before.is_secret(guest, at) }
    })

  // So a guest who has any secret can always ask for a plain hint.
  claim if is_allowed and first is none and any at in 0..size { before.is_secret(guest, at) } {
    succeeds
  }

  claim if fails refusal {
    match refusal {
      :show_is_over => @is_over()
      :no_hints_left => @hints_used == @seats.size
      :not_needed(picture) => first == picture
        and every at in 0..size { not before.fits_hint(guest, first, at) }
      :already_known =>
        is_allowed and (first is none or any at in 0..size { before.fits_hint(guest, first, at) })
      :not_your_turn(_) | :own_turn | :cannot_be_released | :too_soon(_, _) => false
    }
  }

  // The hint is three memories of the guest's real story, or as many as are left, from where they
  // asked. Nothing else is turned face up.
  claim if succeeds {
    any start in 0..size {
      end = min(start + 3, size)
      before.begins_hint(guest, first, start)
        and result == @deal.stories[guest][start..end]
        and adds_run(before.seats[guest].face_up, @seats[guest].face_up, start, end)
    }
  }

  if @is_over() { fail Refusal.show_is_over }
  if @hints_used == @seats.size { fail Refusal.no_hints_left }

  start = @hint_start(guest, first)
  end = min(start + hint_size, @deal.stories[guest].size)
  if not @has_secret(guest, start, end) { fail Refusal.already_known }

  turn_face_up(edit @seats[guest].face_up, start, end)
  @hints_used += 1
  @is_hopeless = looks_hopeless(@seats, @deal, @slides)
  proof warning_stays(old @seats, @seats, @deal, @slides, [])
  copy @deal.stories[guest][start..end]
}

fn Game.hint_start(self, guest: Size, first: Picture?) -> Size {
  memories = @deal.stories[guest]
  for at in @told(guest)..memories.size {
    if memories[at] == first or (first is none and not @seats[guest].face_up.has(at)) { return at }
  }

  fail if first is some(picture) { Refusal.not_needed(picture) } else { Refusal.already_known }
}

fn Game.has_secret(self, guest: Size, start: Size, end: Size) -> Bool {
  for at in start..end {
    if not @seats[guest].face_up.has(at) { return true }
  }

  false
}

fn turn_face_up(edit face_up: Set<Int>, start: Size, end: Size) {
  claim adds_run(old face_up, face_up, start, end)

  for at in start..end { face_up.add(at) }
}

// Whether a memory has been neither told nor revealed.
spec fn Game.is_secret(self, guest: Int, at: Int) -> Bool {
  @deal.stories.get(guest) is some(memories)
    and progress(memories, @slides) <= at < memories.size
    and not @seats[guest].face_up.has(at)
}

// Whether a memory is still to come, and is the picture asked for, or a secret if none was.
spec fn Game.fits_hint(self, guest: Int, first: Picture?, at: Int) -> Bool {
  picture = first else return @is_secret(guest, at)
  @deal.stories.get(guest) is some(memories)
    and at >= progress(memories, @slides)
    and memories.get(at) == picture
}

spec fn Game.begins_hint(self, guest: Int, first: Picture?, start: Int) -> Bool {
  @fits_hint(guest, first, start) and every at in 0..start { not @fits_hint(guest, first, at) }
}

spec fn adds_run(before: Set<Int>, after: Set<Int>, start: Int, end: Int) -> Bool {
  every at: Size { after.has(at) == (before.has(at) or start <= at < end) }
}
