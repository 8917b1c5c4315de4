// How a game works out the warning for its boards, and what the warning promises.
part of game

fn looks_hopeless(seats: [Seat], dealt: Deal, slides: [Picture]) -> Bool {
  claim result == is_evidently_lost(seats, dealt, slides)

  stories =
    List.filled_by(seats.size, guest => known(dealt.stories[guest], seats[guest].face_up, slides))
  outlook.is_hopeless(stories, slides, dealt.slots, dealt.spare())
}

fn known(memories: Story, face_up: Set<Int>, slides: [Picture]) -> Known {
  claim result == known_to_all(memories, face_up, slides)

  told = story.told_count(memories, slides)
  Known {
    told: copy memories[..told],
    untold: List.filled_by(memories.size - told, at => if face_up.has(told + at) {
      some(memories[told + at])
    } else {
      none
    }),
  }
}

spec fn is_evidently_lost(seats: [Seat], dealt: Deal, slides: [Picture]) -> Bool {
  opaque
  outlook.is_evidently_lost(
    common_knowledge(seats, dealt, slides),
    slides,
    dealt.slots,
    dealt.spare(),
  )
}

spec fn common_knowledge(seats: [Seat], dealt: Deal, slides: [Picture]) -> [Known] {
  range_list(0, min(seats.size, dealt.stories.size))
    .map(guest => known_to_all(dealt.stories[guest], seats[guest].face_up, slides))
}

spec fn known_to_all(memories: Story, face_up: Set<Int>, slides: [Picture]) -> Known {
  told = progress(memories, slides)
  Known {
    told: memories[..told],
    untold: range_list(told, memories.size)
      .map(at => if face_up.has(at) { some(memories[at]) } else { none }),
  }
}

// If anyone's board has the warning, no choice of slides can still win.
pub proof fn warning_is_never_wrong(game: Game, viewer: Size, more: [Picture]) {
  require game.view(viewer).is_hopeless and game.slides.size + more.size <= game.deal.slots
  claim not contains_all(game.slides + more, game.deal.stories)

  if contains_all(game.slides + more, game.deal.stories) {
    outlook.is_never_wrong(
      common_knowledge(game.seats, game.deal, game.slides),
      game.deal,
      game.slides,
      more,
    )
  }
}

// At the latest, it's there when a story has more memories untold than there are slots left.
pub proof fn warning_counts_every_story(game: Game, viewer: Size, guest: Size) {
  require guest < game.seats.size

  spec memories = game.deal.stories[guest]
  claim if memories.size - progress(memories, game.slides) > game.deal.slots - game.slides.size {
    game.view(viewer).is_hopeless
  }
}

// It only ever waits for the sake of a secret. If there are none, a show without it can be won.
pub proof fn warning_is_exact_without_secrets(game: Game, viewer: Size) {
  require every guest, memories in game.deal.stories {
    every at in 0..memories.size { not game.is_secret(guest, at) }
  }

  claim game.view(viewer).is_hopeless or outlook.can_be_won(game.deal, game.slides)

  if not game.is_hopeless {
    outlook.is_exact_without_secrets(
      common_knowledge(game.seats, game.deal, game.slides),
      game.deal,
      game.slides,
    )
  }
}

// Neither more slides nor more memories face up can take the warning back.
proof fn warning_stays(
  before: [Seat],
  after: [Seat],
  dealt: Deal,
  slides: [Picture],
  added: [Picture],
) {
  require before.size == dealt.stories.size and after.size == before.size
  require every guest, seat in before {
    every at: Size {
      if seat.face_up.has(at) { after[guest].face_up.has(at) }
    }
  }

  claim if is_evidently_lost(before, dealt, slides) {
    is_evidently_lost(after, dealt, slides + added)
  }

  prove every memories in dealt.stories {
    progress(memories, slides) <= progress(memories, slides + added)
  } by {
    outlook.never_goes_back(memories, slides, added)
  }

  outlook.stays_lost(
    common_knowledge(before, dealt, slides),
    common_knowledge(after, dealt, slides + added),
    dealt,
    slides,
    added,
  )
}
