// Starting a show, its slides and hints, and its end.
import random
import tasks
import server/scenarios { close }
import ../main { with_server }
import ../shortest
import ../story { Picture }
import ../testing/client { cards, gather, receive, send }
import ../testing/notation { picture }

with scenarios

test "a move is refused until it makes sense" {
  with_server(() => {
    expect send("ann", "start\n").ends_with("Join a party first: join PARTY NAME\n")
    help = send("ann", "help\n")
    expect [
      "show PICTURE",
      "  skip  ",
      "release NAME",
      "or who was skipped",
      "invite NAME",
      "dismiss NAME",
      "ask NAME",
      "join PARTY NAME CODE",
      "a warning once the show can't be won",
    ].all(entry => help.contains(entry))
    gather(["ann"])
    expect send("ann", "start\n") == "You need at least one more guest to share pictures with.\n"
    expect send("ann", each("show dog\n", "hint\n", "skip\n", "release bob\n"))
      .starts_with("No show is on.")

    gather(["bob"])
    _ = send("ann", "start\n")
    _ = receive("bob")
    expect send("bob", "show dog\n") == "It's ann's turn.\n"
    expect send("bob", "start\n") == "That party is in the middle of a show.\n"
    expect send("cy", "join smith cy\n").ends_with("That party is in the middle of a show.\n")
    expect receive("ann") == ""
  })
}

test "everyone is told the level" {
  (line, level) = each(("start", "normal"), ("start easy", "easy"), ("start hard", "hard"))
  with_server(() => {
    gather(["ann", "bob"])
    opening = "\nann dims the lights. The level is {level}. Each story reads from left to right, "
    expect send("ann", "{line}\n").starts_with(opening) and receive("bob").starts_with(opening)
  })
}

test "a guest sees another's memories only by a slide or a hint" {
  with_server(() => {
    gather(["ann", "bob"])
    memories = cards(send("ann", "start\n"), "ann (you)")
    expect cards(receive("bob"), "ann") == List.filled(6, "?")

    _ = send("ann", "show {memories[0]}\nhint {memories[4]}\n")
    seen = receive("bob")
    expect seen.contains("ann hints: \"I'll need {memories[4]}, then {memories[5]}.\"\n")
    expect cards(seen, "ann")
      == ["[{memories[0]}]", "?", "?", "?", memories[4].upper_ascii(), memories[5].upper_ascii()]
    expect seen.ends_with("Hints left: 1. Your turn: show PICTURE\n")
    expect cards(send("bob", "look\n"), "ann") == cards(seen, "ann")
  })
}

test "each show has new stories, in another party or in the same one" {
  with_server(() => {
    var deals = Set<List<Text>>()
    for party in ["smith", "jones", "smith"] {
      _ = send("ann", "join {party} ann\n")
      for _ in 0..3 {
        _ = send("bob", "join {party} bob\n")
        own = cards(send("ann", "start\n"), "ann (you)")
        expect deals.add(own + cards(receive("bob"), "bob (you)"))
        close("bob")
        _ = receive("ann")

        // With bob away, it's always ann's turn.
        expect send("ann", "show dog\n".repeat(12)).contains("OUT OF SLOTS")
      }

      _ = send("ann", "quit\n")
      close("ann")
    }
  })
}

test "a show ends with the comparison, and then another can start" {
  with_server(() => {
    gather(["ann", "bob"])
    _ = send("ann", "start hard\n")
    _ = send("bob", "quit\n")

    // No story has a picture twice, so showing only one must run out of slots.
    var seen = ""
    for _ in 0..12 { seen.add(send("ann", "show dog\n")) }
    expect seen.count("OUT OF SLOTS") == 1 and seen.count("The shortest show") == 1

    gather(["cy"])
    expect cards(send("ann", "start\n"), "cy") == List.filled(6, "?")
  })
}

test "an easy show can waste two slides, and be won with its last slot" {
  with_server(() => {
    gather(["ann", "bob"])
    var seen = send("ann", "start easy\n")
    stories = [cards(seen, "ann (you)"), cards(receive("bob"), "bob (you)")].map(
      row => row.map(word => picture(word))
    )
    useless = Picture.all.filter(slide => stories.all(memories => memories[0] != slide))
    slides = useless[..2] + shortest.show_for(stories)
    for shown, slide in slides {
      expect seen.contains("Slots left: {slides.size - shown} of {slides.size}.")
      seen = if seen.ends_with("Your turn: show PICTURE\n") {
        send("ann", "show {slide.name}\n")
      } else {
        _ = send("bob", "show {slide.name}\n")
        receive("ann")
      }
    }

    expect seen.contains("YOU WIN!")
      and seen.contains("\nIt took 2 slides more than the shortest.\n")
  })
}

test "guests who act at once get one deal, and no more hints than there are" {
  with_server(() => {
    names: List<Str> = ["ann", "bob", "cy"]
    gather(names)
    _ = simulate(only: [], () => tasks.map(names, name => send(name, "start\nhint\nhint\n")))
    for name in names { _ = receive(name) }

    board = send("ann", "look\n")
    revealed = ["ann (you)", "bob", "cy"].sum(
      label => cards(board, label).count(card => card != card.lower_ascii())
    )
    expect revealed == 9 and board.contains("Hints left: 0.")
  })
}

test "a guest hears who took the last hint before being refused it" {
  with_server(() => {
    names: List<Str> = ["ann", "bob", "cy"]
    gather(names)
    _ = send("ann", "start\nhint\n")
    for name in names { _ = receive(name) }

    replies = simulate(only: [], () => tasks.map(names, name => send(name, "hint\n")))
    refused = replies.filter(reply => reply.contains("There are no hints left."))
    expect refused.size == 1 and refused[0].ends_with("There are no hints left.\n")
  })
}

// Whether a line agrees with the latest line that said how things stand.
fn agrees(line: Str, status: Str) -> Bool {
  if line.starts_with("It's ") { return status.ends_with(line) }
  if line.starts_with("There are no hints") { return status.contains("Hints left: 0.") }
  if line.starts_with("No show is on") { return status.starts_with("Type start") }
  if line.ends_with("in the middle of a show.") { return status.starts_with("Slots left") }
  true
}

test "however guests race, each refusal agrees with the board before it" (seed: u32) {
  names: List<Str> = ["ann", "bob", "cy"]
  commands: List<Str> = ["start", "hint", "look", "show dog", "show job", "show baby"]
  var rng = random.new(seed)
  bursts =
    names.map(_ => List.filled_by(60, _ => "{commands[rng.below(commands.size)]}\n").join(""))
  with_server(() => {
    gather(names)
    for seen in tasks.map_index(3, seat => send(names[seat], bursts[seat])) {
      var status = "Type start"
      for line in seen.lines() {
        if line.starts_with("Slots left") or line.starts_with("Type start") { status = "{line}" }
        expect agrees(line, status)
      }

      expect seen.contains("dims the lights")
    }
  })
}
