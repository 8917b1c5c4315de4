// Sets the plain model up with a real game's deal. It's apart from the model, which never reads the
// server's state.
import ../deal { Level }
import ../game { Game, Guest }
import ../model { Model }

// The model of a show that has just begun. Each story is read from its own guest's view.
pub fn model_of(begun: Game, seated: [Guest], level: Level, now: MonotonicTime) -> Model {
  guests = List.filled_by(seated.size, seat => model.Guest {
    name: seated[seat].name,
    is_computer: seated[seat].kind is :computer(_),
    memories: begun.view(seat).rows[seat].cards
      .filter_map(card => if card is :own(memory) { some(memory) } else { none }),
  })

  Model {
    guests,
    present: guests.map(guest => guest.label()),
    slots: begun.view(0).slots,
    spare: model.spare_slots(guests.size, level.name),
    turn: guests.find_where(guest => not guest.is_computer) else panic("no person"),
    turn_began: now,
  }
}
