// These tests run the real main on a simulated network and clock.
import random { Rng }
import tasks
import server/scenarios { checkpoint, close, send_sigterm, wait, write_bytes, write_bytes_until }
import ./deal { Level }
import ./game { Guest }
import ./model { Answer, Model }
import ./screen
import ./story { Picture }
import ./testing/setup { model_of }
import ./testing/texts { fell_behind, lobby, lone_lobby, not_waiting, released, taken_over }

fn with_server(scenario: fn()) {
  scenarios.run(main, settings: ["--listen", "127.0.0.1:8090"], scenario)
}

// Sends text on the named connection, which stays open, and returns what arrives within a second.
fn send(connection: Str, text: Str) -> Text {
  write_bytes(connection, text, 1s).bytes().utf8_lossy()
}

fn receive(connection: Str) -> Text { send(connection, "") }

// The code that a guest was told in this text, if any.
fn code_in(text: Str, name: Str) -> Text? {
  rest = try text.cut_text("To get this seat back, type: join smith {name} ").1
  "{rest.cut('\n').0}"
}

// Puts the guests in one party, each on a connection of the same name, and reads all that they're
// sent. Returns their codes.
fn gather(names: [Str]) -> ignorable Map<Text, Text> {
  codes = Map.of(
    names,
    name => ("{name}", code_in(send(name, "join smith {name}\n"), name) else panic("no code")),
  )
  for name in names { _ = receive(name) }
  codes
}

// What follows the line that tells a guest their code.
fn after_code(text: Str) -> Text {
  (line, rest) = text.cut('\n')
  expect line.starts_with("To get this seat back, type: join ")
  "{rest else ""}"
}

test "guests hear who comes and goes, in their own party alone" with scenarios {
  with_server(() => {
    expect receive("ann").starts_with("Welcome to One Wedding Slideshow!\n")
    expect after_code(send("ann", "join smith Ann\r\n"))
      .starts_with("ann has arrived. Here now: ann.\n")
    _ = send("cy", "join jones cy\n")
    _ = send("bob", "join smith bob\n")
    expect receive("ann").starts_with("bob has arrived. Here now: ann, bob.\n")

    expect write_bytes("bob", "quit\n", 1s).is_closed()
    expect receive("ann") == "bob has left. Here now: ann.\n{lone_lobby}"
    expect receive("cy") == ""
  })
}

test "a name is free again once its connection drops" with scenarios {
  with_server(() => {
    gather(["ann"])
    expect send("other", "join smith ANN\n").ends_with("already has that name.\n")
    close("ann")
    wait(1s)
    expect after_code(send("other", "join smith ann\n"))
      .starts_with("ann has arrived. Here now: ann.\n")
    expect send("other", "join jones ann\n") == "You're already in a party.\n"
  })
}

test "a guest can't have a name such as nobody or everyone, though a party can" with scenarios {
  with_server(() => {
    _ = receive("ann")
    for name in ["Nobody", "you", "everyone", "ALL", "both", "none"] {
      expect send("ann", "join smith {name}\n") == "That name would be confusing. Pick another.\n"
    }

    expect send("ann", "join nobody young\n").contains("young has arrived. Here now: young.\n")
  })
}

test "of seven guests who join at once, five get in" with scenarios {
  with_server(() => {
    replies = simulate(only: [], () => tasks.map_index(7, i => send("g{i}", "join smith g{i}\n")))
    expect replies.count(reply => reply.contains("has arrived")) == 5
    expect replies.count(reply => reply.ends_with("That party is full.\n")) == 2
  })
}

// The cards on the latest board in the text, for the row with this label.
fn cards(text: Str, label: Str) -> List<Text> {
  row = text.lines().last_where(line => line.starts_with("  {label}  "))
    else panic("no row for {label} in {text}")
  row.trim().trim_prefix(label).words().map(word => "{word}")
}

test "a move is refused until it makes sense" with scenarios {
  with_server(() => {
    expect send("ann", "start\n").ends_with("Join a party first: join PARTY NAME\n")
    help = send("ann", "help\n")
    expect [
      "show PICTURE",
      "  skip  ",
      "release NAME",
      "or who was skipped",
      "invite NAME",
      "dismiss NAME",
      "ask NAME",
      "join PARTY NAME CODE",
      "a warning once the show can't be won",
    ].all(entry => help.contains(entry))
    gather(["ann"])
    expect send("ann", "start\n") == "You need at least one more guest to share pictures with.\n"
    expect send("ann", each("show dog\n", "hint\n", "skip\n", "release bob\n"))
      .starts_with("No show is on.")

    gather(["bob"])
    _ = send("ann", "start\n")
    _ = receive("bob")
    expect send("bob", "show dog\n") == "It's ann's turn.\n"
    expect send("bob", "start\n") == "That party is in the middle of a show.\n"
    expect send("cy", "join smith cy\n").ends_with("That party is in the middle of a show.\n")
    expect receive("ann") == ""
  })
}

test "everyone is told the level" with scenarios {
  (line, level) = each(("start", "normal"), ("start easy", "easy"), ("start hard", "hard"))
  with_server(() => {
    gather(["ann", "bob"])
    opening = "\nann dims the lights. The level is {level}. Each story reads from left to right, "
    expect send("ann", "{line}\n").starts_with(opening) and receive("bob").starts_with(opening)
  })
}

test "a guest sees another's memories only by a slide or a hint" with scenarios {
  with_server(() => {
    gather(["ann", "bob"])
    memories = cards(send("ann", "start\n"), "ann (you)")
    expect cards(receive("bob"), "ann") == List.filled(6, "?")

    _ = send("ann", "show {memories[0]}\nhint {memories[4]}\n")
    seen = receive("bob")
    expect seen.contains("ann hints: \"I'll need {memories[4]}, then {memories[5]}.\"\n")
    expect cards(seen, "ann")
      == ["[{memories[0]}]", "?", "?", "?", memories[4].upper_ascii(), memories[5].upper_ascii()]
    expect seen.ends_with("Hints left: 1. Your turn: show PICTURE\n")
    expect cards(send("bob", "look\n"), "ann") == cards(seen, "ann")
  })
}

test "each show has new stories, in another party or in the same one" with scenarios {
  with_server(() => {
    var deals = Set<List<Text>>()
    for party in ["smith", "jones", "smith"] {
      _ = send("ann", "join {party} ann\n")
      for _ in 0..3 {
        _ = send("bob", "join {party} bob\n")
        own = cards(send("ann", "start\n"), "ann (you)")
        expect deals.add(own + cards(receive("bob"), "bob (you)"))
        close("bob")
        _ = receive("ann")

        // With bob away, it's always ann's turn.
        expect send("ann", "show dog\n".repeat(12)).contains("OUT OF SLOTS")
      }

      _ = send("ann", "quit\n")
      close("ann")
    }
  })
}

test "a dropped guest's turn passes on, and they can come back" with scenarios {
  with_server(() => {
    codes = gather(["ann", "bob"])
    memories = cards(send("ann", "start\n"), "ann (you)")
    close("ann")
    seen = receive("bob") + receive("bob")
    expect cards(seen, "ann (away)") == List.filled(6, "?")
      and seen.ends_with("Your turn: show PICTURE\n")

    back = send("ann", "join smith ann {codes["ann"]}\n")
    expect cards(back, "ann (you)") == memories and back.ends_with("It's bob's turn.\n")

    // Once everyone has gone, the show has too.
    for name in ["ann", "bob"] { _ = send(name, "quit\n") }
    expect send("cy", "join smith cy\n").contains("Here now: cy.\nWaiting for more guests.")
  })
}

test "quitting and coming back shows the others nothing" with scenarios {
  with_server(() => {
    codes = gather(["ann", "bob"])
    _ = send("ann", "start hard\n")
    memories = cards(receive("bob"), "bob (you)")
    _ = send("bob", "quit\n")
    seen = receive("ann")
    expect cards(seen, "bob (away)") == List.filled(6, "?") and seen.contains("Hints left: 2.")

    expect cards(send("phone", "join smith bob {codes["bob"]}\n"), "bob (you)") == memories
    expect cards(receive("ann"), "bob") == List.filled(6, "?")
  })
}

test "slides move an away guest's story, and they come back to what's left of it" with scenarios {
  with_server(() => {
    codes = gather(["ann", "bob"])
    _ = send("ann", "start\n")
    memories = cards(receive("bob"), "bob (you)")
    hinted = memories[..3].map(memory => memory.upper_ascii())
    _ = send("bob", "hint\n")
    close("bob")
    wait(1s)
    expect cards(receive("ann"), "bob (away)") == hinted + List.filled(3, "?")

    seen = send("ann", "show {memories[0]}\n")
    expect seen.contains("bob on.\n") and seen.ends_with("Your turn: show PICTURE\n")

    back = send("bob", "join smith bob {codes["bob"]}\n")
    expect cards(back, "bob (you)") == ["[{memories[0]}]"] + hinted[1..] + memories[3..]
    expect back.ends_with("It's ann's turn.\n")
  })
}

test "a stranger can't take the seat of a guest who is away" with scenarios {
  with_server(() => {
    codes = gather(["ann", "bob"])
    _ = send("ann", "start hard\n")
    _ = send("bob", "quit\n")
    _ = receive("ann") + receive("eve")

    expect send("eve", "join smith bob\n") == "That seat needs its code.\n"
    expect send("eve", "join smith bob {codes["ann"]}\n") == "That seat needs its code.\n"
    expect receive("ann") == ""

    back = send("phone", "join smith bob {codes["bob"].upper_ascii()}\n")
    expect code_in(back, "bob") == codes["bob"] and back.contains("  bob (you)  ")
  })
}

test "between shows a free name gets a new code, and any given is ignored" with scenarios {
  with_server(() => {
    first = gather(["ann", "bob"])["bob"]
    _ = send("bob", "quit\n")
    expect receive("ann").starts_with("bob has left.")

    given = each("abcd1234", "?", first[..])
    second = code_in(send("phone", "join smith bob {given}\n"), "bob") else panic("no code")
    expect second != first and second != given
    expect send("eve", "join smith bob {first}\n")
      .ends_with("\nSomeone in that party already has that name.\n")
  })
}

test "a code outlasts a show if its guest is there at the end, and not if they're away"
    with scenarios {
  with_server(() => {
    codes = gather(["ann", "bob", "cy"])
    _ = send("ann", "start\n")
    for name in ["bob", "cy"] { _ = send(name, "quit\n") }
    expect send("ann", "show dog\n".repeat(18)).contains("OUT OF SLOTS")
    expect code_in(send("phone", "join smith bob {codes["bob"]}\n"), "bob") is some(code)
      and code != codes["bob"]

    _ = send("ann", "start\nquit\n")
    expect send("tablet", "join smith ann {codes["ann"]}\n").contains("  ann (you)  ")
  })
}

// Nothing at all, another's code, or the right one with a slip in it.
fn wrong_code(code: Str, known: [Text], edit rng: Rng) -> Text {
  at = rng.below(max(code.size, 1))
  guesses: List<Text> = [
    "",
    "{code[..at]}",
    "{code}0",
    "{code[..at]}-{code[min(at + 1, code.size)..]}",
  ]
  rng.choice(guesses + known.filter(other => other != code)) else panic("there are guesses")
}

test "however guests come and go in a show, a seat opens to its own code and no other" (seed: u32)
    with scenarios {
  names: List<Str> = ["ann", "bob", "cy", "di", "ed"]
  with_server(() => {
    var rng = random.new(seed), heard = names.map(name => send(name, "join smith {name}\n"))
    codes = List.filled_by(5, seat => code_in(heard[seat], names[seat]) else "")
    heard[0].add(send("ann", "start\n"))
    _ = receive("eve")

    // ann stays, so that the party lasts.
    var is_here = [true; 5]
    for _ in 0..12 {
      seat = 1 + rng.below(4)
      name = names[seat]
      if is_here[seat] {
        heard[seat].add(send(name, if rng.chance(0.5) { "quit\n" } else { "" }))
        close(name)
        wait(1s)
      } else {
        back = send(name, "join smith {name} {codes[seat]}\n")
        expect back.contains("  {name} (you)  ")
        heard[seat].add(back)
      }

      is_here[seat] = not is_here[seat]
      heard[0].add(receive("ann"))
      reply = send("eve", "join smith {name} {wrong_code(codes[seat], codes, edit rng)}\n")
      expect reply
        == if is_here[seat] {
          "Someone in that party already has that name.\n"
        } else {
          "That seat needs its code.\n"
        }

      expect receive("ann") == ""
    }

    for seat, text in heard {
      expect codes.filter(code => text.contains(code)) == [codes[seat]]
    }
  })
}

test "a guest who is away for two minutes in a row can be released, for the rest of the show"
    with scenarios {
  with_server(() => {
    code = gather(["ann", "bob"])["bob"]
    _ = send("ann", "start\n")
    memories = cards(receive("bob"), "bob (you)")
    close("bob")
    wait(100s)
    _ = receive("ann")
    expect send("ann", "release bob\n") == "Give bob 20 more seconds.\n"

    _ = send("bob", "join smith bob {code}\n")
    wait(1s)
    close("bob")
    wait(100s)
    _ = receive("ann")
    expect send("ann", "release bob\n") == "Give bob 20 more seconds.\n"

    wait(20s)
    seen = send("ann", "release Bob\n")
    expect seen.starts_with("\nann releases bob's seat.\n")
    expect cards(seen, "bob (away)") == memories.map(memory => memory.upper_ascii())
    for name in ["bob", "ann", "zed", "b-o-b"] {
      expect send("ann", "release {name}\n") == not_waiting
    }

    _ = receive("bob")
    for given in [code, ""] {
      expect send("bob", "join smith bob {given}\n") == "That party is in the middle of a show.\n"
    }

    expect send("ann", "show dog\n".repeat(12)).contains("OUT OF SLOTS")
    expect code_in(send("bob", "join smith bob\n"), "bob") is some(fresh) and fresh != code
  })
}

test "a guest who returns just as two others release them gets their seat and secrets, or neither"
    with scenarios {
  with_server(() => {
    code = gather(["ann", "bob", "cy"])["bob"]
    _ = send("ann", "start\n")
    close("bob")
    wait(2m + 1s)
    for name in ["ann", "bob", "cy"] { _ = receive(name) }

    lines: List<(Str, Text)> = [
      ("ann", "release bob"),
      ("bob", "join smith bob {code}"),
      ("cy", "release bob"),
    ]
    replies = simulate(only: [], () => tasks.map(lines, ((name, line)) => send(name, "{line}\n")))
    is_back = replies[1].contains("bob has arrived.")
    expect replies[0].count("releases bob's seat.") == if is_back { 0 } else { 1 }
    expect send("ann", "look\n").count("  ?") == if is_back { 12 } else { 6 }
  })
}

fn expect_release(connection: Str) {
  last = write_bytes_until(connection, "", 1s, reply => reply.is_closed())
  expect last.bytes() == released and last.is_closed()
}

test "the right code takes over an occupied seat, and the others notice nothing" with scenarios {
  all_names: List<Str> = ["ann", "bob", "cy", "di", "ed"]
  names = all_names[..each(2, 5)]
  is_show_on = each(true, false)
  with_server(() => {
    codes = gather(names)
    own = if is_show_on { send("ann", "start\n") } else { "" }
    _ = receive("bob") + receive("phone")
    before = send("bob", "look\n")
    for given in ["", codes["bob"]] {
      expect send("phone", "join smith ann {given}\n")
        == "Someone in that party already has that name.\n"
    }

    seen = send("phone", "join smith ann {codes["ann"]}\n")
    if is_show_on {
      expect seen.starts_with("  ann (you)") and own.ends_with(seen)
      expect seen.ends_with("Your turn: show PICTURE\n")
    } else {
      expect seen == lobby
    }

    last = write_bytes("ann", "", 1s)
    expect last.bytes() == taken_over and last.is_closed()
    close("ann")
    wait(5m)
    expect receive("bob") == "" and send("bob", "look\n") == before

    _ = send("phone", "quit\n")
    expect receive("bob").starts_with("ann has left.")
  })
}

test "of connections that give one code at once, one keeps the seat" with scenarios {
  with_server(() => {
    code = gather(["ann", "bob"])["ann"]
    _ = send("ann", "start\n")
    _ = receive("bob")
    replies = simulate(only: [], () => tasks.map_index(4, i => {
      write_bytes_until("phone{i}", "join smith ann {code}\nlook\nlook\n", 3s, _ => false)
    }))

    expect replies.count(reply => reply.is_closed() and reply.bytes().ends_with(taken_over)) == 3
    expect replies.count(reply => not reply.is_closed()) == 1
    expect receive("ann") == taken_over and receive("bob") == ""
  })
}

test "a stuck connection that has lost its seat can't act or leave, even in a later party"
    with scenarios {
  has_party_ended = each(false, true)
  with_server(() => {
    code = gather(["ann", "bob"])["ann"]

    // ann doesn't read, so the server is stuck on her replies and hasn't got to her last lines.
    _ = write_bytes_until("ann", "help\n".repeat(200) + "start\nquit\n", 0s, _ => true)
    wait(2s)
    expect send("phone", "join smith ann {code}\n").ends_with("when everyone is here.\n")
    if has_party_ended {
      for name in ["phone", "bob"] { close(name) }
      wait(2s)
      _ = send("phone", "join smith ann\n") + send("bob", "join smith bob\n")
    }

    last = write_bytes_until("ann", "", 5s, reply => reply.is_closed())
    expect last.bytes().ends_with(taken_over) and last.is_closed()
    expect receive("bob") == ""
      and send("bob", "look\n").starts_with("Here now: ann, bob.\nType start")
  })
}

test "a show ends with the comparison, and then another can start" with scenarios {
  with_server(() => {
    gather(["ann", "bob"])
    _ = send("ann", "start hard\n")
    _ = send("bob", "quit\n")

    // No story has a picture twice, so showing only one must run out of slots.
    var seen = ""
    for _ in 0..12 { seen.add(send("ann", "show dog\n")) }
    expect seen.count("OUT OF SLOTS") == 1 and seen.count("The shortest show") == 1

    gather(["cy"])
    expect cards(send("ann", "start\n"), "cy") == List.filled(6, "?")
  })
}

test "guests who act at once get one deal, and no more hints than there are" with scenarios {
  with_server(() => {
    names: List<Str> = ["ann", "bob", "cy"]
    gather(names)
    _ = simulate(only: [], () => tasks.map(names, name => send(name, "start\nhint\nhint\n")))
    for name in names { _ = receive(name) }

    board = send("ann", "look\n")
    revealed = ["ann (you)", "bob", "cy"].sum(
      label => cards(board, label).count(card => card != card.lower_ascii())
    )
    expect revealed == 9 and board.contains("Hints left: 0.")
  })
}

test "a guest hears who took the last hint before being refused it" with scenarios {
  with_server(() => {
    names: List<Str> = ["ann", "bob", "cy"]
    gather(names)
    _ = send("ann", "start\nhint\n")
    for name in names { _ = receive(name) }

    replies = simulate(only: [], () => tasks.map(names, name => send(name, "hint\n")))
    refused = replies.filter(reply => reply.contains("There are no hints left."))
    expect refused.size == 1 and refused[0].ends_with("There are no hints left.\n")
  })
}

// Whether a line agrees with the latest line that said how things stand.
fn agrees(line: Str, status: Str) -> Bool {
  if line.starts_with("It's ") { return status.ends_with(line) }
  if line.starts_with("There are no hints") { return status.contains("Hints left: 0.") }
  if line.starts_with("No show is on") { return status.starts_with("Type start") }
  if line.ends_with("in the middle of a show.") { return status.starts_with("Slots left") }
  true
}

test "however guests race, each refusal agrees with the board before it" (seed: u32)
    with scenarios {
  names: List<Str> = ["ann", "bob", "cy"]
  commands: List<Str> = ["start", "hint", "look", "show dog", "show job", "show baby"]
  var rng = random.new(seed)
  bursts =
    names.map(_ => List.filled_by(60, _ => "{commands[rng.below(commands.size)]}\n").join(""))
  with_server(() => {
    gather(names)
    for seen in tasks.map_index(3, seat => send(names[seat], bursts[seat])) {
      var status = "Type start"
      for line in seen.lines() {
        if line.starts_with("Slots left") or line.starts_with("Type start") { status = "{line}" }
        expect agrees(line, status)
      }

      expect seen.contains("dims the lights")
    }
  })
}

test "a typo is forgiven, but an endless line or a browser isn't" with scenarios {
  with_server(() => {
    gather(["ann"])
    expect send("ann", "\n  \n") == ""
    expect send("ann", "shwo dog\n").starts_with("That isn't a command.")

    reply = write_bytes("ann", "x".repeat(300), 1s)
    expect reply.bytes() == "That line is too long. Goodbye.\n" and reply.is_closed()

    browser = write_bytes("browser", "POST / HTTP/1.1\r\n\r\njoin smith eve\n", 1s)
    expect browser.is_closed() and not browser.bytes().contains("eve")
  })
}

test "a guest may be quiet for half an hour" with scenarios {
  with_server(() => {
    gather(["ann"])
    wait(29m)
    expect receive("ann") == ""
    wait(1m)
    expect receive("ann") == "You've been quiet for too long. Goodbye.\n"
  })
}

test "the turn passes on from a guest who is cut off for silence" with scenarios {
  with_server(() => {
    gather(["ann", "bob"])
    _ = send("ann", "start\n")
    wait(29m)
    expect send("bob", "look\n").ends_with("It's ann's turn.\n")
    wait(2m)
    seen = receive("bob")
    expect seen.starts_with("ann has left.") and seen.ends_with("Your turn: show PICTURE\n")
  })
}

test "a guest who has had the turn for two minutes can be skipped, even if they keep looking"
    with scenarios {
  with_server(() => {
    names: List<Str> = ["ann", "bob", "cy"]
    gather(names)
    _ = send("ann", "start\n")
    for name in ["bob", "cy"] { _ = receive(name) }
    boards = names.map(name => send(name, "look\n"))
    expect send("ann", "skip\n") == "It's your own turn.\n"

    wait(119s)
    _ = send("ann", "look\n")
    expect send("cy", "skip\n") == "Give ann 1 more second.\n"

    wait(1s)
    seen = send("cy", "skip\n")
    for seat, name in names {
      turn = if name == "bob" { "Your turn: show PICTURE\n" } else { "It's bob's turn.\n" }
      same = boards[seat].trim_suffix("Your turn: show PICTURE\n").trim_suffix("It's ann's turn.\n")
      expect (if name == "cy" { seen } else { receive(name) })
        == "\ncy skips ann's turn.\n{same}{turn}"
    }

    expect send("ann", "skip\n") == "Give bob 120 more seconds.\n"
  })
}

test "a guest whose story is complete can skip the last other, who then gets a new turn"
    with scenarios {
  with_server(() => {
    gather(["ann", "bob"])
    ours = cards(send("ann", "start easy\n"), "ann (you)")
    _ = receive("bob")
    for at, picture in ours {
      _ = send(if at % 2 == 0 { "ann" } else { "bob" }, "show {picture}\n")
    }

    wait(2m)
    _ = receive("ann")
    seen = send("ann", "skip\n")
    expect seen.starts_with("\nann skips bob's turn.\n")
      and seen.ends_with("Your turn: show PICTURE\n")

    needed = cards(receive("bob"), "bob (you)").first_where(card => not card.starts_with("["))
    expect send("ann", "show {if needed == "dog" { "job" } else { "dog" }}\n")
      .ends_with("It's bob's turn.\n")
    expect send("ann", "skip\n") == "Give bob 120 more seconds.\n"
  })
}

test "two guests who skip at once move the turn only once" with scenarios {
  with_server(() => {
    gather(["ann", "bob", "cy", "di"])
    _ = send("ann", "start\n")
    wait(2m)
    _ = simulate(only: [], () => tasks.map(["cy", "di"], name => send(name, "skip\n")))
    seen = receive("ann")
    expect seen.count(" skips ") == 1 and seen.ends_with("It's bob's turn.\n")
  })
}

// ann begins a show, and skips bob. Then it's his turn again. Returns everyone's codes.
fn skip_bob(names: [Str]) -> Map<Text, Text> {
  codes = gather(names)
  _ = send("ann", "start\nshow dog\n")
  wait(2m)
  _ = send("ann", "skip\n")
  for name in names[2..] { _ = send(name, "show dog\n") }
  expect send("ann", "show dog\n").ends_with("It's bob's turn.\n")
  for name in names[1..] { _ = receive(name) }
  codes
}

type Dodge = looks | hints | skips | releases_himself | takes_over | leaves_and_returns
type Dodges = List<Dodge> where it.size <= 4  // Each may use a slot.

test "whatever a skipped guest does short of playing, he can be released after two more minutes" (
  dodges: Dodges,
) with scenarios {
  with_server(() => {
    code = skip_bob(["ann", "bob"])["bob"]
    var bob = "bob", began = Clock.monotonic()
    for dodge in dodges {
      wait(10s)
      match dodge {
        :looks => _ = send(bob, "look\n")
        :hints => _ = send(bob, "hint\n")
        :skips => _ = send(bob, "skip\n")
        :releases_himself => expect send(bob, "release bob\n") == not_waiting
        :takes_over => {
          bob.add("2")
          expect send(bob, "join smith bob {code}\n").ends_with("Your turn: show PICTURE\n")
        }
        :leaves_and_returns => {
          close(bob)
          wait(1s)
          _ = send(bob, "join smith bob {code}\n")

          // Leaving passed the turn on, so his two minutes begin again when it comes back.
          expect send("ann", "show dog\n").ends_with("It's bob's turn.\n")
          began = Clock.monotonic()
        }
      }

      _ = receive("ann") + receive(bob)
    }

    wait(began + 119.5s - Clock.monotonic())
    expect send("ann", "release bob\n") == "Give bob 1 more second.\n"
    wait(0.5s)
    seen = squeezed(send("ann", "release bob\n"))
    expect seen[0] == "ann releases bob's seat."
      and seen.count(line => line.starts_with("Slots left")) == 1
    expect seen.last()?.ends_with("Your turn: show PICTURE") == true
    expect_release(bob)

    close(bob)
    wait(5m)
    expect receive("ann") == ""
    expect send(bob, "join smith bob {code}\n")
      .ends_with("\nThat party is in the middle of a show.\n")
  })
}

test "a guest who acts just as two others release him is either released once, or not at all"
    with scenarios {
  line = each("show dog\n", "quit\n")
  with_server(() => {
    _ = skip_bob(["ann", "bob", "cy"])
    wait(2m)
    lines: List<(Str, Str)> = [("ann", "release bob\n"), ("bob", line), ("cy", "release bob\n")]
    replies = simulate(only: [], () => tasks.map(lines, ((name, text)) => send(name, text)))
    wait(2s)
    seen = replies[0] + receive("ann")
    releases = seen.count("releases bob's seat.")
    expect releases + seen.count("bob shows ") + seen.count("bob has left.") == 1
    if line != "quit\n" { expect (replies[1] == released) == (releases == 1) }
    expect send("ann", "look\n").ends_with("It's cy's turn.\n")
  })
}

test "a released guest who wasn't reading gets his news and the goodbye, and can't touch a new bob"
    with scenarios {
  with_server(() => {
    _ = skip_bob(["ann", "bob"])
    wait(2m)

    // The server is stuck on his replies, and hasn't got to his last lines.
    _ = write_bytes_until("bob", "help\n".repeat(200) + "start\nquit\n", 0s, _ => true)
    wait(2s)
    expect send("ann", "hint\nrelease bob\n" + "show dog\n".repeat(12)).contains("OUT OF SLOTS")
    expect send("phone", "join smith bob\n").contains("bob has arrived.")
    _ = receive("ann")

    last = write_bytes_until("bob", "", 5s, reply => reply.is_closed())
    expect last.is_closed() and last.bytes().contains("\nann hints: ")
    expect last.bytes().ends_with("Your turn: show PICTURE\n{released}")
    wait(2s)
    expect receive("ann") == "" and send("phone", "look\n") == "Here now: ann, bob.\n{lobby}"
  })
}

type Stall = looks | hints | starts | skips | mistypes | takes_over | another_comes_and_goes
type Stalls = List<Stall> where it.size <= 8

test "whatever a guest does short of playing, their turn is safe for two minutes and no longer" (
  stalls: Stalls,
) with scenarios {
  with_server(() => {
    codes = gather(["ann", "bob", "cy"])
    began = Clock.monotonic()
    _ = send("ann", "start\n")
    var ann = "ann"
    for stall in stalls {
      wait(10s)
      match stall {
        :looks => _ = send(ann, "look\n")
        :hints => _ = send(ann, "hint\n")
        :starts => _ = send(ann, "start\n")
        :skips => _ = send(ann, "skip\n")
        :mistypes => _ = send(ann, "show cat\n")
        :takes_over => {
          ann.add("2")
          expect send(ann, "join smith ann {codes["ann"]}\n").ends_with("Your turn: show PICTURE\n")
        }
        :another_comes_and_goes => {
          close("cy")
          wait(1s)
          _ = send("cy", "join smith cy {codes["cy"]}\n")
        }
      }
    }

    wait(began + 119.5s - Clock.monotonic())
    expect not send("bob", "skip\n").contains("Your turn")
    wait(0.5s)
    expect send("bob", "skip\n").ends_with("Your turn: show PICTURE\n")
  })
}

test "a guest who stops reading holds nobody up, and is cut off" with scenarios {
  with_server(() => {
    codes = gather(["ann", "bob", "cy", "di", "ed"])
    _ = send("ann", "start\n")
    restless: List<Str> = ["cy", "di", "ed"]
    for name in restless { _ = send(name, "quit\n") }

    // This is enough news to fill ann's socket, and then her outbox before the write times out.
    for _ in 0..50 {
      _ = tasks.map(restless, name => {
        close(name)
        _ = write_bytes_until(
          name,
          "join smith {name} {codes[name]}\nquit\n",
          2s,
          reply => reply.is_closed(),
        )
      })

      expect receive("bob").ends_with("It's ann's turn.\n")
    }

    last = write_bytes("ann", "", 1s)
    expect last.bytes().ends_with(fell_behind) and last.is_closed()
    expect receive("bob").ends_with("Your turn: show PICTURE\n")
  })
}

// Reads what has arrived, once a second, and expects the guest to stay connected. Returns how many
// bytes that was.
fn keep_reading(name: Str, seconds: Int) -> Int {
  var size = 0
  for _ in 0..seconds {
    _ = tasks.sleep(1s)
    reply = write_bytes_until(name, "", 1ms, _ => false)
    expect not reply.is_closed()
    size += reply.bytes().size
  }

  size
}

test "a guest who keeps reading isn't cut off by someone who keeps coming and going"
    with scenarios {
  with_server(() => {
    codes = gather(["ann", "bob", "cy"])
    _ = send("ann", "start\n")
    _ = send("cy", "quit\n")
    _ = tasks.all(
      () => tasks.map(["ann", "bob"], name => keep_reading(name, 3)),
      () => tasks.map_index(300, i => {
        _ = tasks.sleep(2ms * i)
        _ = send("visitor{i}", "join smith cy {codes["cy"]}\nquit\n")
      }),
    )

    expect cards(send("bob", "look\n"), "ann") == List.filled(6, "?")
  })
}

type Exit = quits | drops | sends_too_much

// Takes a seat if it's free, types a few commands, and is gone as soon as it can be.
fn visit(connection: Str, name: Str, code: Str, exit: Exit, edit rng: Rng) {
  commands: List<Str> = ["start", "show dog", "hint", "hint dog", "look", "help", "oops"]
  lines = ["join smith {name} {code}"] + rng.sample(commands, rng.below(3)).map(line => "{line}")
  last = match exit {
    :quits => "quit\n"
    :drops => ""
    :sends_too_much => "x".repeat(300)
  }

  _ = write_bytes_until(connection, "{lines.join("\n")}\n{last}", 1ms, _ => true)
  close(connection)
}

// The names are as long as they can be, and so are the boards.
test "whatever visitors do, a link of 8 KB a second keeps up with it" (seed: u32) with scenarios {
  set_time_limit(120s)
  exit = each(Exit.all)
  is_show_on = each(false, true)
  seats: List<Str> = ["bob456789012", "cy3456789012", "di3456789012", "ed3456789012"]
  with_server(() => {
    codes = gather(["ann456789012"] + seats)
    if is_show_on { _ = send(seats[0], "start\n") }
    for name in seats { close(name) }
    _ = keep_reading("ann456789012", 1)

    (size, _) = tasks.all(
      () => keep_reading("ann456789012", 3),
      () => tasks.map_index(300, i => {
        var rng = random.stream(seed, i)
        _ = tasks.sleep(10ms * i)
        name = seats[rng.below(4)]
        visit("visitor{i}", name, codes[name], exit, edit rng)
      }),
    )

    expect 0 < size < 3 * 8000
  })
}

// Above, visitors who have the code take a seat over from each other, which sends ann nothing.
test "a link of 8 KB a second keeps up with guests who come back as soon as they've left"
    with scenarios {
  seats: List<Str> = ["bob456789012", "cy3456789012", "di3456789012", "ed3456789012"]
  has_warning = each(false, true)
  with_server(() => {
    codes = gather(["ann456789012"] + seats)
    _ = send(seats[0], "start\n")
    for name in seats { close(name) }
    _ = keep_reading("ann456789012", 1)
    if has_warning {
      expect send("ann456789012", "show dog\n".repeat(5)).contains("This show can't be won now")
    }

    end = Clock.monotonic() + 3s
    (size, _) = tasks.all(
      () => keep_reading("ann456789012", 3),
      () => tasks.map(
        seats,
        name => while Clock.monotonic() < end {
          _ = write_bytes_until(
            name,
            "join smith {name} {codes[name]}\nquit\n",
            2s,
            reply => reply.is_closed(),
          )
          close(name)
        },
      ),
    )

    expect 0 < size < 3 * 8000
  })
}

test "a shutdown doesn't wait for an idle guest" with scenarios {
  with_server(() => {
    gather(["ann"])
    since = checkpoint()
    send_sigterm()
    expect receive("ann") == "The server is shutting down. Goodbye.\n"
    close("ann")
    expect since.exit_codes() == [0]
    expect checkpoint().at - since.at < 1000
  })
}

// ann joins and invites gran, and then the others join. Returns ann's code.
fn gather_with_gran(others: [Str]) -> ignorable Text {
  code = gather(["ann"])["ann"]
  expect send("ann", "invite gran\n")
    == "ann invites gran. Here now: ann, gran (computer).\n{lobby}"
  gather(others)
  if not others.is_empty() { _ = receive("ann") }
  code
}

test "an invitation is refused as joining would be" with scenarios {
  with_server(() => {
    gather_with_gran([])
    _ = receive("di")
    for name in ["Gran", "ann"] {
      expect send("ann", "invite {name}\n") == "Someone in that party already has that name.\n"
    }

    expect send("ann", "invite everyone\n") == "That name would be confusing. Pick another.\n"
    expect send("di", "join smith all\n") == "That name would be confusing. Pick another.\n"
    for line in ["invite\n", "invite aunt mary\n"] {
      expect send("ann", line) == "Type invite NAME.\n"
    }

    _ = send("ann", "invite pop\ninvite bob\ninvite cy\n")
    expect send("ann", "invite di\n") == "That party is full.\n"
    expect send("di", "join smith di\n") == "That party is full.\n"

    wait(1s)
    expect send("ann", "dismiss gran\n").starts_with("ann sends gran home.")
    expect code_in(send("di", "join smith gran\n"), "gran") is not none
    expect receive("ann")
      == "gran has arrived. Here now: ann, pop (computer), bob (computer), cy (computer), gran.\n{lobby}"
  })
}

test "any person may dismiss a computer, once it has been there for a second" with scenarios {
  with_server(() => {
    gather_with_gran([])
    expect send("ann", "dismiss gran\n") == "Give gran 1 more second.\n"
    expect send("ann", "dismiss\n") == "Type dismiss NAME.\n"
    for name in ["ann", "zed", "g-ma"] {
      expect send("ann", "dismiss {name}\n") == "No computer guest has that name.\n"
    }

    wait(1s)
    expect send("ann", "dismiss Gran\n") == "ann sends gran home. Here now: ann.\n{lone_lobby}"
    expect send("ann", "start\n") == "You need at least one more guest to share pictures with.\n"

    _ = send("ann", "invite gran\n")
    gather(["bob"])
    wait(1s)
    _ = receive("ann")
    news = "bob sends gran home. Here now: ann, bob.\n{lobby}"
    expect send("bob", "dismiss gran\n") == news and receive("ann") == news
  })
}

test "a link of 8 KB a second keeps up with a guest who invites and dismisses without a pause"
    with scenarios {
  with_server(() => {
    gather(["ann456789012", "bob456789012"])
    burst = ["cy3456789012", "di3456789012", "ed3456789012"]
      .map(name => "dismiss {name}\ninvite {name}\n")
      .join("")
      .repeat(5)
    end = Clock.monotonic() + 3s
    (size, _) = tasks.all(
      () => keep_reading("ann456789012", 3),
      () => while Clock.monotonic() < end { _ = send("bob456789012", burst) },
    )

    expect 0 < size < 3 * 8000
  })
}

test "a computer's seat is nobody's to take, and the party ends with its last person"
    with scenarios {
  with_server(() => {
    code = gather_with_gran(["bob"])
    _ = send("ann", "quit\n")
    expect receive("bob") == "ann has left. Here now: gran (computer), bob.\n{lobby}"

    board = send("bob", "start\n")
    expect cards(board, "gran (computer)") == List.filled(6, "?")
    expect cards(board, "bob (you)").all(card => not card.starts_with("["))
    expect not board.contains(" shows ") and board.ends_with("Your turn: show PICTURE\n")
    for line in ["invite pop\n", "invite bob\n", "dismiss gran\n", "dismiss zed\n"] {
      expect send("bob", line) == "That party is in the middle of a show.\n"
    }

    expect send("bob", "release gran\n") == not_waiting

    _ = receive("new")
    for given in ["", code] {
      expect send("new", "join smith gran {given}\n")
        == "Someone in that party already has that name.\n"
    }

    _ = send("bob", "quit\n")
    expect after_code(send("new", "join smith gran\n"))
      == "gran has arrived. Here now: gran.\n{lone_lobby}"
  })
}

test "any person may ask a computer for its hint, whoever's turn it is" with scenarios {
  with_server(() => {
    gather_with_gran(["bob"])
    for name in ["gran", "zed"] {
      expect send("ann", "ask {name}\n") == "No show is on. Type start when everyone is here.\n"
    }

    _ = send("ann", "start\n") + receive("bob")
    expect send("bob", "ask\n") == "Type ask NAME.\n"
    for name in ["ann", "bob", "zed", "g-ma"] {
      expect send("bob", "ask {name}\n") == "No computer guest has that name.\n"
    }

    expect send("bob", "ask gran\nask gran\n").count("\ngran hints: \"I'll need ") == 2
    seen = receive("ann")
    expect not cards(seen, "gran (computer)").has("?") and cards(seen, "bob") == List.filled(6, "?")
    expect seen.ends_with("Hints left: 1. Your turn: show PICTURE\n")
    expect send("bob", "ask gran\n") == "That hint would tell the others nothing new.\n"
  })
}

test "a skip or a departure is followed by the computer's slide, and then one board"
    with scenarios {
  is_skipped = each(true, false)
  with_server(() => {
    gather_with_gran(["bob"])
    _ = send("ann", "start\n") + receive("bob")
    wait(2m)
    seen = squeezed(
      if is_skipped { send("bob", "skip\n") } else { send("ann", "quit\n") + receive("bob") }
    )
    expect seen[0]
      == if is_skipped {
        "bob skips ann's turn."
      } else {
        "ann has left. Here now: gran (computer), bob."
      }

    expect seen[1].starts_with("gran shows ")
    expect seen.size == 6 and seen[5].ends_with("Your turn: show PICTURE")
    if is_skipped {
      own = squeezed(receive("ann"))
      expect own[..2] == seen[..2] and own.size == 6 and own[5].ends_with("It's bob's turn.")
      expect send("ann", "skip\n") == "Give bob 120 more seconds.\n"
    }
  })
}

test "of guests who invite and join at once, no more get in than there are seats, or twice"
    with scenarios {
  with_server(() => {
    gather(["ann", "bob"])
    lines: List<(Str, Str)> = [
      ("ann", "invite gran\ninvite pop\n"),
      ("bob", "invite gran\ninvite di\n"),
      ("gran", "join smith gran\n"),
      ("cy", "join smith cy\n"),
    ]
    _ = simulate(only: [], () => tasks.map(lines, ((name, line)) => send(name, line)))
    _ = receive("ann")
    here = squeezed(send("ann", "look\n"))[0]
    expect here.count(", ") == 4 and here.count("gran") <= 1
  })
}

// Drops the blank lines, and the spaces that line up columns.
fn squeezed(text: Str) -> List<Text> {
  text.lines().filter(line => not line.is_blank()).map(line => line.words().list().join(" "))
}

// A line takes one or two milliseconds to arrive, which the model can't know. So each step comes at
// its own point within a second, and the time between two is never so near a whole number of
// seconds that this could change how it's rounded.
fn wait_for_step(step: Int) {
  micros = (Clock.monotonic() - MonotonicTime.distant_past()).micros()
  wait(1us * (5000 * step - micros).floor_mod(1_000_000))
}

// Starts a show, and expects each person's opening board. Nobody sees a computer's story, so the
// model's deal is drawn again from the server's seed.
fn start_model(names: [Str], computers: [Str], level: Level) -> Model {
  var codes = Map<Text, Text>()
  for name in names {
    if computers.has(name) {
      _ = send("ann", "invite {name}\n")
    } else {
      codes[name] = gather([name])[name]
    }
  }

  people = codes.keys()
  for name in people { _ = receive(name) }
  wait_for_step(0)
  now = Clock.monotonic()
  boards = Map.of(
    people,
    name => (name, send(name, if name == "ann" { "start {level.name}\n" } else { "" })),
  )
  seed = Random.bytes.calls.last()?.result?.le64(0) else panic("no seed")
  seated = names.map(name => Guest {
    name,
    kind: if computers.has(name) { :computer(now) } else { :person },
  })

  var model = model_of(game.begin(seated, level, seed, now), seated, level, now)
  for edit guest in model.guests {
    if not guest.is_computer { guest.code = codes[guest.name] }
  }

  for seat, name in names {
    if boards.get(name) is some(board) {
      expect squeezed(board) == squeezed(screen.opening("ann", level) + model.board(seat))
    }
  }

  model
}

// Chooses a line for a guest to type, and plays it on the model. One person always stays.
fn choose_line(edit model: Model, edit rng: Rng, seat: Int) -> (Text, Answer) {
  guest = copy model.guests[seat]
  way_back = "join smith {guest.name} {guest.code}"
  if not guest.is_here { return (way_back, model.come_back(seat)) }

  picture = Picture.all[rng.below(8)]
  needed = guest.memories.get(guest.told) else picture
  other = rng.below(model.guests.size)

  // Releasing a guest who is here takes a skip and two long waits, which chance would seldom bring.
  if seat != model.turn and Clock.monotonic() - model.turn_began > 1m and rng.chance(0.5) {
    holder = model.turn
    if rng.chance(0.5) { return ("skip", model.skip(seat)) }
    return ("release {model.guests[holder].name}", model.release(seat, holder))
  }

  match rng.below(35) {
    0 if model.guests.count(each => each.is_here and not each.is_computer) > 1 =>
      ("quit", model.leave(seat))
    1 => ("hint", model.hint(seat, none))
    2 | 3 | 4 => ("hint {picture.name}", model.hint(seat, picture))
    5 => ("show {picture.name}", model.show(seat, picture))
    6 => ("look", :reply(model.board(seat)))
    7 => ("start", :reply("That party is in the middle of a show."))
    8 => ("join smith zed", :reply("You're already in a party."))
    9 => ("say I need a dog", :reply("That isn't a command. Type help for the list."))
    10 => ("help", :reply(screen.help()))
    11 => (way_back, model.take_over(seat))
    12..=14 => ("skip", model.skip(seat))
    15..=18 => {
      absent = model.guests.find_where(each => not each.is_here and not each.is_released) else other
      ("release {model.guests[absent].name}", model.release(seat, absent))
    }
    19..=21 => ("ask {model.guests[other].name}", model.ask(other))
    else => ("show {needed.name}", model.show(seat, needed))
  }
}

fn follow_model(names: [Str], computers: [Str], seed: u32) {
  with_server(() => {
    var rng = random.new(seed)
    var model = start_model(names, computers, Level.all[rng.below(3)])
    var connections = names.map(name => "{name}"), step = 0
    while not model.is_over() {
      if rng.chance(if model.guests[model.turn].is_skipped { 0.8 } else { 0.15 }) {
        wait(1s * rng.below(150))

        // The model has no limit on silence, so everyone types a blank line.
        for seat, guest in model.guests {
          if guest.is_here and not guest.is_computer { expect send(connections[seat], "\n") == "" }
        }
      }

      actor = if rng.chance(0.4) { model.turn } else { rng.below(names.size) }
      if model.guests[actor].is_computer { continue }

      were_here = model.guests.map(guest => guest.is_here)
      spare = "{connections[actor]}2"
      _ = receive(spare)  // the welcome
      step += 1
      wait_for_step(step)
      (line, answer) = choose_line(edit model, edit rng, actor)
      is_new_connection = line.ends_with(model.guests[actor].code)
      var reply = send(if is_new_connection { spare } else { connections[actor] }, "{line}\n")
      if is_new_connection {
        if were_here[actor] {
          expect receive(connections[actor]) == taken_over
        } else if answer is :news(_) {
          expect reply.starts_with("To get this seat back, type: {line}\n")
          reply = after_code(reply)
        }

        close(replace(edit connections[actor], spare))
      } else {
        close(spare)
      }

      if line == "quit" { expect reply == "" }
      for seat, guest in model.guests {
        if guest.is_computer { continue }
        if guest.is_released and were_here[seat] { expect_release(connections[seat]) }
        if not guest.is_here and (seat != actor or line == "quit") { continue }
        seen = squeezed(if seat == actor { reply } else { receive(connections[seat]) })
        match answer {
          :reply(text) => expect seen == if seat == actor { squeezed(text) } else { [] }
          :news(text) if model.is_over() => {
            news = squeezed(text)
            expect seen[..news.size] == news
            expect seen[news.size].starts_with(
              if model.is_won() { "YOU WIN!" } else { "OUT OF SLOTS." }
            )
          }
          :news(text) => expect seen == squeezed("{text}\n{model.board(seat)}")
        }
      }
    }
  })
}

test "all through a show, each guest is sent just what a plain model says" (seed: u32)
    with scenarios {
  all_names: List<Str> = ["ann", "bob", "cy", "di", "ed"]
  follow_model(all_names[..each(2..=5)], [], seed)
}

test "with computers too, each person is sent just what the plain model says" (seed: u32)
    with scenarios {
  names = each("ann gran", "ann gran bob", "ann bob gran pop cy", "ann gran pop nan bob")
  follow_model(names.words().list(), ["gran", "pop", "nan"], seed)
}
