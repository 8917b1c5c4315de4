// What each guest can see of a show, and what everyone sees at its end.
part of game

// A memory as one guest sees it. An `own` memory is hidden from the others.
pub type Card = told(Picture) | face_up(Picture) | own(Picture) | hidden

// A guest who has been released is away too.
pub data Row { name: Name, kind: Kind = :person, is_away: Bool = false, cards: List<Card> }

pub data View {
  viewer: Size,
  rows: List<Row>,
  turn: Size,
  slots: Size,
  slots_used: Size,
  hints_left: Size,
  is_hopeless: Bool = false,
}

pub fn Game.view(self, viewer: Size) -> View {
  claim result.viewer == viewer and result.turn == @turn
  claim result.slots == @deal.slots and result.slots_used == @slides.size
  claim result.hints_left == @seats.size - @hints_used
  claim result.is_hopeless == @is_hopeless
  claim result.rows.size == @seats.size
  claim every guest, row in result.rows {
    row.name == @seats[guest].name
      and row.kind == @seats[guest].kind
      and row.is_away == (@seats[guest].presence is :away(_) | :released)
  }

  // A memory that is still to come is a secret, unless it has been turned face up. Nobody else sees
  // it, and its owner sees that it's a secret.
  claim every guest, row in result.rows {
    every at, card in row.cards {
      is_public = at < progress(@deal.stories[guest], @slides) or @seats[guest].face_up.has(at)
      (card is :hidden) == (guest != viewer and not is_public)
        and (card is :own(_)) == (guest == viewer and not is_public)
    }
  }

  // The board has each whole story in its own order, told just as far as the slides have got.
  claim every guest, row in result.rows {
    memories = @deal.stories[guest]
    row.cards.size == memories.size and every at, card in row.cards {
      (card is :told(_)) == (at < progress(memories, @slides))
        and if card is :told(memory) | :face_up(memory) | :own(memory) { memory == memories[at] }
    }
  }

  rows = List.filled_by(@seats.size, guest => Row {
    name: @seats[guest].name,
    kind: @seats[guest].kind,
    is_away: @seats[guest].presence is not :here,
    cards: List.filled_by(@deal.stories[guest].size, at => @card(viewer, guest, at)),
  })

  View {
    viewer,
    rows,
    turn: @turn,
    slots: @deal.slots,
    slots_used: @slides.size,
    hints_left: @seats.size - @hints_used,
    is_hopeless: @is_hopeless,
  }
}

fn Game.card(self, viewer: Size, guest: Size, at: Size) -> Card {
  memory = @deal.stories[guest][at]
  if at < @told(guest) { return :told(memory) }
  if @seats[guest].face_up.has(at) { return :face_up(memory) }
  if guest == viewer { :own(memory) } else { :hidden }
}

// A guest is never misled about what the others can see. A card that's marked as their secret is
// hidden from everyone else, and everyone sees each of their other cards just as they do.
pub proof fn owner_knows_what_others_see(game: Game, owner: Size, other: Size) {
  require owner < game.seats.size and other != owner
  claim every at, card in game.view(owner).rows[owner].cards {
    game.view(other).rows[owner].cards[at] == if card is :own(_) { Card.hidden } else { card }
  }
}

pub data Ending { is_won: Bool, names: List<Name>, deal: Deal, slides: List<Picture> }

// Everything is revealed, but only once the show is over.
pub fn Game.ending(self) -> Ending? {
  claim (result is not none)
    == (contains_all(@slides, @deal.stories) or @slides.size == @deal.slots)
  claim if result is some(ending) {
    ending.deal == @deal
      and ending.slides == @slides
      and ending.names == @seats.map(seat => seat.name)
      and ending.is_won == contains_all(@slides, @deal.stories)
  }

  if not @is_over() { return none }
  Ending { is_won: @is_won(), names: @seats.map(seat => seat.name), deal: @deal, slides: @slides }
}
