// What a guest may know of a game, and proofs that the game tells them no more. Each compares two
// games that differ only in other guests' secrets, and "keeps secrets" if they can't be told apart.
part of game

// Whether two games agree on all that the viewer may know. They may differ in the other guests'
// secrets, and so in the shortest show. The number of slots is public, and the level says how many
// are spare.
pub spec fn look_alike(a: Game, b: Game, viewer: Str) -> Bool {
  identical(a.seats, b.seats)
    and a.slides == b.slides
    and a.turn == b.turn
    and a.turn_began == b.turn_began
    and a.hints_used == b.hints_used
    and a.deal.slots == b.deal.slots
    and a.deal.spare() == b.deal.spare()
    and every guest, seat in a.seats {
      ours = a.deal.stories[guest]
      theirs = b.deal.stories[guest]
      ours.size == theirs.size
        and progress(ours, a.slides) == progress(theirs, b.slides)
        and every at in 0..ours.size {
          ours[at] == theirs[at] or (seat.name != viewer and a.is_secret(guest, at))
        }
    }
}

// Whether every memory that was a secret in one game is still a secret in the next.
pub spec fn reveals_nothing(before: Game, after: Game) -> Bool {
  after.deal == before.deal and every guest in 0..before.seats.size {
    every at in 0..before.deal.stories[guest].size {
      if before.is_secret(guest, at) { after.is_secret(guest, at) }
    }
  }
}

pub proof fn view_keeps_secrets(a: Game, b: Game, viewer: Str) {
  require look_alike(a, b, viewer)
  claim a.find_guest(viewer) == b.find_guest(viewer)
  claim if a.find_guest(viewer) is some(seat) { identical(a.view(seat), b.view(seat)) }

  warning_keeps_secrets(a, b, viewer)
}

proof fn warning_keeps_secrets(a: Game, b: Game, viewer: Str) {
  require look_alike(a, b, viewer)
  claim a.is_hopeless == b.is_hopeless

  prove every guest, seat in a.seats {
    known_to_all(a.deal.stories[guest], seat.face_up, a.slides)
      == known_to_all(b.deal.stories[guest], seat.face_up, b.slides)
  }
}

pub proof fn end_keeps_secrets(a: Game, b: Game, viewer: Str) {
  require look_alike(a, b, viewer)
  claim contains_all(a.slides, a.deal.stories) == contains_all(b.slides, b.deal.stories)
  claim (a.ending() is none) == (b.ending() is none)

  prove every guest in 0..a.seats.size {
    story.contains(a.slides, a.deal.stories[guest])
      == story.contains(b.slides, b.deal.stories[guest])
  } by {
    story.finishes_if_contained(a.deal.stories[guest], a.slides)

    // In each game, a story is contained exactly when it has all been told, and that is public.
    story.finishes_if_contained(b.deal.stories[guest], b.slides)
  }
}

// A claim can't call a method that edits, so these make a move on a copy.
pub data Played<T> { game: Game, reply: List<T> = [], refusal: Refusal? = none }

pub fn Game.with_slide(self, guest: Size, slide: Picture, now: MonotonicTime) -> Played<Name> {
  var game = self
  reply = game.show(guest, slide, now) catch refusal { return Played { game, refusal } }
  Played { game, reply }
}

pub fn Game.with_computers(self, now: MonotonicTime) -> Played<Slide> {
  var game = self
  reply = game.play_computers(now)
  Played { game, reply }
}

pub fn Game.with_hint(self, guest: Size, first: Picture?) -> Played<Picture> {
  var game = self
  reply = game.hint(guest, first) catch refusal { return Played { game, refusal } }
  Played { game, reply }
}

pub fn Game.with_skip(self, guest: Size, now: MonotonicTime) -> Played<Name> {
  var game = self
  game.skip(guest, now) catch refusal { return Played { game, refusal } }
  Played { game }
}

pub fn Game.with_release(self, asker: Size, name: Str, now: MonotonicTime) -> Played<Name> {
  var game = self
  game.release(asker, name, now) catch refusal { return Played { game, refusal } }
  Played { game }
}

pub fn Game.without(self, guest: Size, now: MonotonicTime) -> Game {
  var game = self
  game.leave(guest, now)
  game
}

pub fn Game.with_return(self, guest: Size) -> Game {
  var game = self
  game.come_back(guest)
  game
}

// A slide's refusal tells no secret, and the list of who it moved says no more than the new board.
pub proof fn slide_keeps_secrets(
  a: Game,
  b: Game,
  viewer: Str,
  guest: Size,
  slide: Picture,
  now: MonotonicTime,
) {
  require look_alike(a, b, viewer) and guest < a.seats.size

  spec ours = a.with_slide(guest, slide, now)
  spec theirs = b.with_slide(guest, slide, now)
  claim ours.refusal == theirs.refusal
  claim if look_alike(ours.game, theirs.game, viewer) { ours.reply == theirs.reply }

  end_keeps_secrets(a, b, viewer)
  if ours.refusal is none and look_alike(ours.game, theirs.game, viewer) {
    moved_alike(a, b, a.slides, ours.game.slides)
  }
}

// A hint's refusal tells its own guest no secret, a plain one's tells nobody any, and a hint says
// no more than the new board.
pub proof fn hint_keeps_secrets(a: Game, b: Game, viewer: Str, guest: Size, first: Picture?) {
  require look_alike(a, b, viewer) and guest < a.seats.size
  require a.with_hint(guest, first) returns _ and b.with_hint(guest, first) returns _

  spec ours = a.with_hint(guest, first)
  spec theirs = b.with_hint(guest, first)
  claim if a.seats[guest].name == viewer or first is none { ours.refusal == theirs.refusal }
  claim if look_alike(ours.game, theirs.game, viewer) {
    ours.reply == theirs.reply and (ours.refusal is none) == (theirs.refusal is none)
  }

  spec size = a.deal.stories[guest].size
  prove b.deal.stories[guest].size == size and a.is_over() == b.is_over()
  if a.seats[guest].name == viewer { prove a.deal.stories[guest] == b.deal.stories[guest] }

  if look_alike(ours.game, theirs.game, viewer) {
    prove (ours.refusal is none) == (theirs.refusal is none)
    if ours.refusal is none {
      prove every at in 0..size {
        if ours.game.seats[guest].face_up.has(at) {
          a.deal.stories[guest][at] == b.deal.stories[guest][at]
        }
      }

      // Both hints begin at a memory that's now face up, and so at the same one.
      prove every at in 0..size {
        if a.begins_hint(guest, first, at) or b.begins_hint(guest, first, at) {
          a.fits_hint(guest, first, at) and b.fits_hint(guest, first, at)
        }
      }
    }
  }
}

// A computer never peeks: it chooses the same slide whatever the other guests' secrets are.
pub proof fn computer_never_peeks(a: Game, b: Game) {
  require look_alike(a, b, a.whose_turn())
  claim a.awaits_computer() == b.awaits_computer()
  claim computer.choose(a.view(a.turn)) == computer.choose(b.view(b.turn))

  view_keeps_secrets(a, b, a.whose_turn())
  end_keeps_secrets(a, b, a.whose_turn())
}

// The news of the computers' slides says no more than the slides themselves and the new board.
pub proof fn computers_keep_secrets(a: Game, b: Game, viewer: Str, now: MonotonicTime) {
  require look_alike(a, b, viewer)
  require a.with_computers(now) returns _ and b.with_computers(now) returns _

  spec ours = a.with_computers(now)
  spec theirs = b.with_computers(now)
  claim if look_alike(ours.game, theirs.game, viewer) { ours.reply == theirs.reply }

  if look_alike(ours.game, theirs.game, viewer) {
    spec turn = ours.game.turn
    lead_alike(a, b, ours.reply, theirs.reply, ours.game.slides, turn, turn)
  }
}

// Whether the slides tell just the same memories of each guest in both games.
spec fn are_told_alike(a: Game, b: Game, slides: [Picture]) -> Bool {
  a.seats.size == b.seats.size and every guest in 0..a.seats.size {
    ours = a.deal.stories[guest]
    theirs = b.deal.stories[guest]
    ours.size == theirs.size
      and progress(ours, slides) == progress(theirs, slides)
      and every at in 0..progress(ours, slides) { ours[at] == theirs[at] }
  }
}

proof fn lead_alike(
  a: Game,
  b: Game,
  ours: [Slide],
  theirs: [Slide],
  slides: [Picture],
  our_turn: Int,
  their_turn: Int,
) {
  require identical(a.seats, b.seats) and a.slides == b.slides and a.turn == b.turn
  require are_told_alike(a, b, slides)
  require a.leads_to(ours, slides, our_turn) and b.leads_to(theirs, slides, their_turn)
  claim ours == theirs and our_turn == their_turn

  if ours.last() is some(our_last)
      and theirs.last() is some(their_last)
      and a.find_guest(our_last.shown_by) is some(our_guest)
      and b.find_guest(their_last.shown_by) is some(their_guest) {
    spec earlier = slides[..slides.size - 1]
    told_alike_before(a, b, slides)
    lead_alike(
      a,
      b,
      ours[..ours.size - 1],
      theirs[..theirs.size - 1],
      earlier,
      our_guest,
      their_guest,
    )
    moved_alike(a, b, earlier, slides)
  }
}

proof fn told_alike_before(a: Game, b: Game, slides: [Picture]) {
  require are_told_alike(a, b, slides) and slides.size > 0
  claim are_told_alike(a, b, slides[..slides.size - 1])

  spec earlier = slides[..slides.size - 1]
  prove every guest in 0..a.seats.size {
    progress(a.deal.stories[guest], earlier) == progress(b.deal.stories[guest], earlier)
  } by {
    story.begin_alike(
      a.deal.stories[guest],
      b.deal.stories[guest],
      earlier,
      progress(a.deal.stories[guest], slides),
    )
  }
}

proof fn moved_alike(a: Game, b: Game, before: [Picture], after: [Picture]) {
  require identical(a.seats, b.seats)
    and are_told_alike(a, b, before)
    and are_told_alike(a, b, after)
  claim moved(a.seats, a.deal, before, after) == moved(b.seats, b.deal, before, after)
}
