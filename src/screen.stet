// The text that players read. It's made from a guest's View, and never from the game itself.
import unicode
import ./command { Name }
import ./deal { Level }
import ./game { Card, Ending, Guest, Kind, Slide, View }
import ./seat_code { Code }
import ./story { Picture }

pub fn help() -> Text {
  """
    Each guest has a private story. Fit them all, in order, into one short slideshow.
    A slide moves on everyone whose NEXT memory it is, so try to make each one serve several.
    The board has a warning once the show can't be won, going only by what everyone knows.

      join PARTY NAME  join a party of {deal.min_guests} to {deal.max_guests} guests, or begin one
      invite NAME      between shows, add a computer guest, who plays fair and at once
      dismiss NAME     between shows, send a computer guest home
      start [LEVEL]    deal the stories: easy, normal or hard
      show PICTURE     on your turn, fill the next slot
      hint [PICTURE]   at any time, spend a shared hint to reveal {game.hint_size} of your memories in a
                       row, from that picture or else from your first secret one
      ask NAME         at any time, spend a shared hint on a computer guest, who never hints unasked
      skip             pass the turn on from a guest who has had it for {game.patience / 1m} minutes
      release NAME     give up on a guest who has been away for {game.patience / 1m} minutes, or who was skipped,
                       has shown no slide since, and has had the turn for {game.patience / 1m} minutes again: their
                       story is turned face up, and they can't come back to this show
      look, help, quit

    When you join, you alone are told a code. Type join PARTY NAME CODE to get your seat back,
    even if your old connection still looks open.

    {picture_list()}
    {legend}

    """
}

const legend =
  "On the board, [dog] is told, DOG is known to all, dog is your secret and ? is theirs."

fn picture_list() -> Text { "Pictures: {story.names(Picture.all).join(", ")}." }

pub fn guest_list(guests: [Guest]) -> Text {
  names =
    guests.map(guest => "{guest.name}{if guest.kind is :person { "" } else { " (computer)" }}")
  "Here now: {names.join(", ")}.\n"
}

pub fn way_back(party: Name, name: Name, code: Code) -> Text {
  "To get this seat back, type: join {party} {name} {code}\n"
}

pub fn arrival(name: Name, guests: [Guest]) -> Text { "{name} has arrived. {guest_list(guests)}" }

pub fn departure(name: Name, guests: [Guest]) -> Text { "{name} has left. {guest_list(guests)}" }

pub fn invitation(name: Name, invited: Name, guests: [Guest]) -> Text {
  "{name} invites {invited}. {guest_list(guests)}"
}

pub fn dismissal(name: Name, dismissed: Str, guests: [Guest]) -> Text {
  "{name} sends {dismissed} home. {guest_list(guests)}"
}

pub fn lobby(guests: Size) -> Text {
  if guests < deal.min_guests {
    return "Waiting for more guests. Type invite NAME for a computer guest, or help for the rules.\n"
  }

  "Type start (or start easy, or start hard) when everyone is here.\n"
}

pub fn opening(name: Name, level: Level) -> Text {
  "\n{name} dims the lights. The level is {level.name}. "
    + "Each story reads from left to right, and has no picture twice.\n"
    + "{picture_list()}\n{legend}\n"
}

pub fn slide(name: Name, picture: Picture, served: [Name]) -> Text {
  reaction = match served {
    [] => "Polite silence: nobody needed that next."
    [one] => "It moves {one} on."
    else =>
      "A cheer! It moves {served[..served.size - 1].join(", ")} and {served[served.size - 1]} on."
  }

  "\n{name} shows {picture.name}: {picture.caption}. {reaction}\n"
}

// The news that passed the turn on, and then each slide that a computer showed.
pub fn followed_by(news: Str, played: [Slide]) -> Text {
  news + played.map(each => slide(each.shown_by, each.picture, each.served)).join("")
}

pub fn hint(name: Name, memories: [Picture]) -> Text {
  "\n{name} hints: \"I'll need {story.names(memories).join(", then ")}.\"\n"
}

pub fn skip(name: Name, skipped: Name) -> Text { "\n{name} skips {skipped}'s turn.\n" }

pub fn release(name: Name, released: Str) -> Text { "\n{name} releases {released}'s seat.\n" }

pub fn board(view: View) -> Text {
  var rows = List<List<Text>>()
  for guest, row in view.rows {
    rows.push(
      ["  {row.name}{note(row.kind, row.is_away, guest == view.viewer)}"]
        + row.cards.map(card => card_text(card))
    )
  }

  turn = if view.turn == view.viewer {
    "Your turn: show PICTURE"
  } else {
    "It's {view.rows[view.turn].name}'s turn."
  }

  unicode.format_table(rows, [])
    + (if view.is_hopeless { "This show can't be won now, but you can play it out.\n" } else { "" })
    + "Slots left: {view.slots - view.slots_used} of {view.slots}. Hints left: {view.hints_left}. {turn}\n"
}

table note(kind: Kind, is_away: Bool, is_viewer: Bool) -> Str {
  _            | _     | true  => " (you)"
  :computer(_) | _     | false => " (computer)"
  :person      | true  | false => " (away)"
  :person      | false | false => ""
}

fn card_text(card: Card) -> Text {
  match card {
    :told(memory) => "[{memory.name}]"
    :face_up(memory) => memory.name.upper_ascii()
    :own(memory) => memory.name
    :hidden => "?"
  }
}

pub fn finale(ending: Ending) -> Text {
  shortest = ending.deal.shortest
  [
    "\n{verdict(ending)}",
    "Your show, in {ending.slides.size} slides:\n{line_up(ending, ending.slides)}",
    "The shortest show, in {shortest.size} slides:\n{line_up(ending, shortest)}\n",
  ].join("\n")
}

fn verdict(ending: Ending) -> Text {
  if ending.is_won {
    extra = ending.slides.size - ending.deal.shortest.size
    praise = if extra == 0 {
      "No show could have been shorter."
    } else {
      "It took {extra.with_noun("slide", "slides")} more than the shortest."
    }

    return "YOU WIN! Every story is told, and there isn't a dry eye in the room.\n{praise}\n"
  }

  var text = "OUT OF SLOTS. The band strikes up, with memories still untold:\n"
  for guest, memories in ending.deal.stories {
    untold = memories[story.told_count(memories, ending.slides)..]
    if not untold.is_empty() {
      text.add("  {ending.names[guest]}: {story.names(untold).join(", ")}\n")
    }
  }

  text
}

// A row for each slide, and a column for each guest, down which their story can be read.
fn line_up(ending: Ending, show: [Picture]) -> Text {
  var rows: List<List<Text>> = [["", "slide", "|"] + ending.names.map(name => "{name}")]
  for at, picture in show {
    cells = ending.deal.stories.map(memories => {
      is_served =
        story.told_count(memories, show[..at + 1]) > story.told_count(memories, show[..at])
      if is_served { "{picture.name}" } else { "." }
    })

    rows.push(["{at + 1}".pad_start(4), "{picture.name}", "|"] + cells)
  }

  unicode.format_table(rows, [])
}
