// A plain model of one show, written from README.md and NOTES.md. It says every word that each
// guest should be sent, and shares none of the server's rules or text but the pictures' captions.
import ./story { Picture }

pub data Guest {
  name: Text,
  code: Text,
  memories: List<Picture>,
  told: Int = 0,
  revealed: Set<Int> = Set(),
  is_here: Bool = true,
}

// `present` has the names of those who are here, in the order that they last arrived.
pub data Model {
  guests: List<Guest>,
  present: List<Text>,
  slots: Int,
  slides: Int = 0,
  hints: Int = 0,
  turn: Int = 0,
}

// A reply goes only to the guest who asked. News goes to everyone, followed by their board.
pub type Answer = reply(Text) | news(Text)

pub fn Model.is_won(self) -> Bool { @guests.all(guest => guest.told == 6) }

pub fn Model.is_over(self) -> Bool { @is_won() or @slides == @slots }

pub fn Model.show(edit self, seat: Int, picture: Picture) -> Answer {
  if seat != @turn { return :reply("It's {@guests[@turn].name}'s turn.") }

  var moved = List<Text>()
  for edit guest in @guests {
    if guest.memories.get(guest.told) == picture {
      guest.told += 1
      moved.push(guest.name)
    }
  }

  @slides += 1
  @pass_turn()
  reaction = match moved.pop() {
    none => "Polite silence: nobody needed that next."
    some(only) if moved.is_empty() => "It moves {only} on."
    some(last) => "A cheer! It moves {moved.join(", ")} and {last} on."
  }

  :news("{@guests[seat].name} shows {picture.name}: {picture.caption}. {reaction}")
}

fn Model.pass_turn(edit self) {
  for may_be_finished in [false, true] {
    for places in 1..=@guests.size {
      seat = (@turn + places) % @guests.size
      if @guests[seat].is_here and (may_be_finished or @guests[seat].told < 6) {
        @turn = seat
        return
      }
    }
  }
}

pub fn Model.hint(edit self, seat: Int, first: Picture?) -> Answer {
  if @hints == @guests.size { return :reply("There are no hints left.") }

  edit guest = @guests[seat]
  var start = guest.told
  if first is some(picture) {
    while start < 6 and guest.memories[start] != picture { start += 1 }
    if start == 6 { return :reply("You have no {picture.name} still to come.") }
  } else {
    while guest.revealed.has(start) { start += 1 }
  }

  run = [start, start + 1, start + 2].filter(at => at < 6)
  if run.all(at => guest.revealed.has(at)) {
    return :reply("That hint would tell the others nothing new.")
  }

  guest.revealed.extend(run)
  @hints += 1
  :news(
    "{guest.name} hints: \"I'll need {run.map(at => "{guest.memories[at].name}").join(", then ")}.\""
  )
}

pub fn Model.leave(edit self, seat: Int) -> Answer {
  name = @guests[seat].name
  @guests[seat].is_here = false
  @present.retain(other => other != name)
  if @turn == seat { @pass_turn() }
  :news("{name} has left. Here now: {@present.join(", ")}.")
}

pub fn Model.come_back(edit self, seat: Int) -> Answer {
  name = @guests[seat].name
  @guests[seat].is_here = true
  @present.push(name)
  :news("{name} has arrived. Here now: {@present.join(", ")}.")
}

pub fn Model.board(self, viewer: Int) -> Text {
  var text = ""
  for seat, guest in @guests {
    text.add(
      guest.name + if seat == viewer { " (you)" } else if guest.is_here { "" } else { " (away)" }
    )
    for at, memory in guest.memories {
      text.add(
        if at < guest.told {
          " [{memory.name}]"
        } else if guest.revealed.has(at) {
          " {memory.name.upper_ascii()}"
        } else if seat == viewer {
          " {memory.name}"
        } else {
          " ?"
        }
      )
    }

    text.add("\n")
  }

  turn = if @turn == viewer {
    "Your turn: show PICTURE"
  } else {
    "It's {@guests[@turn].name}'s turn."
  }

  text + "Slots left: {@slots - @slides} of {@slots}. Hints left: {@guests.size - @hints}. {turn}"
}
