// Whether the people can win a show, with the computers playing as they really do.
part of game

// Something that a person can type. For a computer's seat, the hint is an `ask`.
pub type Step = show(Picture) | hint(guest: Size)

// The game once a step has been taken and any computers have played, or none if it's refused.
fn Game.after(self, step: Step) -> Game? {
  var game = self
  match step {
    :show(picture) => {
      _ = game.show(@turn, picture, @turn_began) catch _ { return none }
      _ = game.play_computers(@turn_began)
    }
    :hint(guest) => _ = game.hint(guest, none) catch _ { return none }
  }

  game
}

spec fn Game.is_won_by(self, steps: [Step]) -> Bool {
  step = steps.first() else return contains_all(@slides, @deal.stories)
  @after(step) returns _ and @after(step) is some(next) and next.is_won_by(steps[1..])
}

// People who are alone choose every slide, so they can play the shortest show, which always fits.
pub spec fn Game.is_winnable(self) -> Bool {
  (@slides.is_empty() and every seat in @seats { seat.is_here() })
    or any steps: [Step] { @is_won_by(steps) }
}
