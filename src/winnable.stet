// Whether the people can win a show, with the computers playing as they really do.
part of game

// Something that a person can type. For a computer's seat, the hint is an `ask`.
pub type Step = show(Picture) | hint(guest: Size)

// The game once a step has been taken and any computers have played, or none if it's refused.
fn Game.after(take self, step: Step) -> Game? {
  match step {
    :show(picture) => {
      _ = @show(@turn, picture, @turn_began) catch _ { return none }
      _ = @play_computers(@turn_began)
    }
    :hint(guest) => _ = @hint(guest, none) catch _ { return none }
  }

  self
}

spec fn Game.is_won_by(self, steps: [Step]) -> Bool {
  step = steps.first() else return contains_all(@slides, @deal.stories)
  @after(step) returns _ and @after(step) is some(next) and next.is_won_by(steps[1..])
}

// People who are alone choose every slide, so they can play the shortest show, which always fits.
pub spec fn Game.is_winnable(self) -> Bool {
  opaque
  (@slides.is_empty() and every seat in @seats { seat.is_person_here() })
    or any steps: [Step] { @is_won_by(steps) }
}

// Begins a show with the first of the seed's deals that the people are known to be able to win.
pub fn begin(guests: [Guest], level: Level, seed: u64, now: MonotonicTime) -> Game {
  require deal.min_guests <= guests.size <= deal.max_guests
  proved require are_different(guests.map(guest => guest.name))
  claim result.is_winnable()
  claim identical(result, new(guests, result.deal, now))
  claim deal.is_drawn_for(result.deal, guests.size, level)

  // With fewer bits of seed, a guest could work out the other stories from their own.
  claim before random.new(used) { used == seed }

  var rng = random.new(seed)
  loop {
    if accept(guests, deal.draw(edit rng, guests.size, level), now) is some(game) { return game }
  }
}

// Begins a show with this deal, unless there are computers and no way to win with them is found.
fn accept(guests: [Guest], take dealt: Deal, now: MonotonicTime) -> Game? {
  proved require are_different(guests.map(guest => guest.name))
  claim if result is some(game) {
    game.is_winnable() and identical(game, new(guests, dealt, now))
  }

  // People who are alone get every deal.
  claim if every guest in guests { guest.kind is :person } { result is not none }

  game = new(guests, dealt, now)
  if guests.all(guest => guest.kind is :person) { return game }
  steps = try solver.find_win(guests, game.deal, game.turn)
  if not game.plays_to_a_win(steps) { panic("the solver's turns and hints aren't the game's") }
  game
}

fn Game.plays_to_a_win(self, steps: [Step]) -> Bool {
  claim if result { @is_won_by(steps) }

  var game = self
  for at, step in steps {
    invariant if game.is_won_by(steps[at..]) { @is_won_by(steps) }

    game = game.after(step) else return false
  }

  game.is_won()
}
