// Leaving a show, and getting a seat back with its code.
import random { Rng }
import tasks
import server/scenarios { close, wait, write_bytes, write_bytes_until }
import ../main { with_server }
import ../testing/client { cards, code_in, gather, receive, send }
import ../testing/texts { lobby, lone_lobby, taken_over }

with scenarios

test "a dropped guest's turn passes on, and they can come back" {
  with_server(() => {
    codes = gather(["ann", "bob"])
    memories = cards(send("ann", "start\n"), "ann (you)")
    close("ann")
    seen = receive("bob") + receive("bob")
    expect cards(seen, "ann (away)") == List.filled(6, "?")
      and seen.ends_with("Your turn: show PICTURE\n")

    back = send("ann", "join smith ann {codes["ann"]}\n")
    expect cards(back, "ann (you)") == memories and back.ends_with("It's bob's turn.\n")

    // Once everyone has gone, the show has too.
    for name in ["ann", "bob"] { _ = send(name, "quit\n") }
    expect send("cy", "join smith cy\n").contains("Here now: cy.\nWaiting for more guests.")
  })
}

test "quitting and coming back shows the others nothing" {
  with_server(() => {
    codes = gather(["ann", "bob"])
    _ = send("ann", "start hard\n")
    memories = cards(receive("bob"), "bob (you)")
    _ = send("bob", "quit\n")
    seen = receive("ann")
    expect cards(seen, "bob (away)") == List.filled(6, "?") and seen.contains("Hints left: 2.")

    expect cards(send("phone", "join smith bob {codes["bob"]}\n"), "bob (you)") == memories
    expect cards(receive("ann"), "bob") == List.filled(6, "?")
  })
}

test "slides move an away guest's story, and they come back to what's left of it" {
  with_server(() => {
    codes = gather(["ann", "bob"])
    _ = send("ann", "start\n")
    memories = cards(receive("bob"), "bob (you)")
    hinted = memories[..3].map(memory => memory.upper_ascii())
    _ = send("bob", "hint\n")
    close("bob")
    wait(1s)
    expect cards(receive("ann"), "bob (away)") == hinted + List.filled(3, "?")

    seen = send("ann", "show {memories[0]}\n")
    expect seen.contains("bob on.\n") and seen.ends_with("Your turn: show PICTURE\n")

    back = send("bob", "join smith bob {codes["bob"]}\n")
    expect cards(back, "bob (you)") == ["[{memories[0]}]"] + hinted[1..] + memories[3..]
    expect back.ends_with("It's ann's turn.\n")
  })
}

test "a stranger can't take the seat of a guest who is away" {
  with_server(() => {
    codes = gather(["ann", "bob"])
    _ = send("ann", "start hard\n")
    _ = send("bob", "quit\n")
    _ = receive("ann") + receive("eve")

    expect send("eve", "join smith bob\n") == "That seat needs its code.\n"
    expect send("eve", "join smith bob {codes["ann"]}\n") == "That seat needs its code.\n"
    expect receive("ann") == ""

    back = send("phone", "join smith bob {codes["bob"].upper_ascii()}\n")
    expect code_in(back, "bob") == codes["bob"] and back.contains("  bob (you)  ")
  })
}

test "between shows a free name gets a new code, and any given is ignored" {
  with_server(() => {
    first = gather(["ann", "bob"])["bob"]
    _ = send("bob", "quit\n")
    expect receive("ann").starts_with("bob has left.")

    given = each("abcd1234", "?", first[..])
    second = code_in(send("phone", "join smith bob {given}\n"), "bob") else panic("no code")
    expect second != first and second != given
    expect send("eve", "join smith bob {first}\n")
      .ends_with("\nSomeone in that party already has that name.\n")
  })
}

test "a code outlasts a show if its guest is there at the end, and not if they're away" {
  with_server(() => {
    codes = gather(["ann", "bob", "cy"])
    _ = send("ann", "start\n")
    for name in ["bob", "cy"] { _ = send(name, "quit\n") }
    expect send("ann", "show dog\n".repeat(18)).contains("OUT OF SLOTS")
    expect code_in(send("phone", "join smith bob {codes["bob"]}\n"), "bob") is some(code)
      and code != codes["bob"]

    _ = send("ann", "start\nquit\n")
    expect send("tablet", "join smith ann {codes["ann"]}\n").contains("  ann (you)  ")
  })
}

// Nothing at all, another's code, or the right one with a slip in it.
fn wrong_code(code: Str, known: [Text], edit rng: Rng) -> Text {
  at = rng.below(max(code.size, 1))
  guesses: List<Text> = [
    "",
    "{code[..at]}",
    "{code}0",
    "{code[..at]}-{code[min(at + 1, code.size)..]}",
  ]
  rng.choice(guesses + known.filter(other => other != code)) else panic("there are guesses")
}

test "however guests come and go in a show, a seat opens to its own code and no other" (seed: u32) {
  names: List<Str> = ["ann", "bob", "cy", "di", "ed"]
  with_server(() => {
    var rng = random.new(seed), heard = names.map(name => send(name, "join smith {name}\n"))
    codes = List.filled_by(5, seat => code_in(heard[seat], names[seat]) else "")
    heard[0].add(send("ann", "start\n"))
    _ = receive("eve")

    // ann stays, so that the party lasts.
    var is_here = [true; 5]
    for _ in 0..12 {
      seat = 1 + rng.below(4)
      name = names[seat]
      if is_here[seat] {
        heard[seat].add(send(name, if rng.chance(0.5) { "quit\n" } else { "" }))
        close(name)
        wait(1s)
      } else {
        back = send(name, "join smith {name} {codes[seat]}\n")
        expect back.contains("  {name} (you)  ")
        heard[seat].add(back)
      }

      is_here[seat] = not is_here[seat]
      heard[0].add(receive("ann"))
      reply = send("eve", "join smith {name} {wrong_code(codes[seat], codes, edit rng)}\n")
      expect reply
        == if is_here[seat] {
          "Someone in that party already has that name.\n"
        } else {
          "That seat needs its code.\n"
        }

      expect receive("ann") == ""
    }

    for seat, text in heard {
      expect codes.filter(code => text.contains(code)) == [codes[seat]]
    }
  })
}

test "the right code takes over an occupied seat, and the others notice nothing" {
  all_names: List<Str> = ["ann", "bob", "cy", "di", "ed"]
  names = all_names[..each(2, 5)]
  is_show_on = each(true, false)
  with_server(() => {
    codes = gather(names)
    own = if is_show_on { send("ann", "start\n") } else { "" }
    _ = receive("bob") + receive("phone")
    before = send("bob", "look\n")
    for given in ["", codes["bob"]] {
      expect send("phone", "join smith ann {given}\n")
        == "Someone in that party already has that name.\n"
    }

    seen = send("phone", "join smith ann {codes["ann"]}\n")
    if is_show_on {
      expect seen.starts_with("  ann (you)") and own.ends_with(seen)
      expect seen.ends_with("Your turn: show PICTURE\n")
    } else {
      expect seen == lobby
    }

    last = write_bytes("ann", "", 1s)
    expect last.bytes() == taken_over and last.is_closed()
    close("ann")
    wait(5m)
    expect receive("bob") == "" and send("bob", "look\n") == before

    _ = send("phone", "quit\n")
    expect receive("bob").starts_with("ann has left.")
  })
}

test "a code takes over a seat only in its own party, though another has the same name" {
  with_server(() => {
    code = gather(["ann", "bob"])["ann"]
    board = send("ann", "start\n")
    _ = send("other", "join jones ann\n") + receive("phone")
    expect send("phone", "join jones ann {code}\n")
      == "Someone in that party already has that name.\n"

    seen = send("phone", "join smith ann {code}\n")
    expect seen.starts_with("  ann (you)") and board.ends_with(seen)
    expect receive("ann") == taken_over
    expect receive("other") == "" and send("other", "look\n") == "Here now: ann.\n{lone_lobby}"
  })
}

test "of connections that give one code at once, one keeps the seat" {
  with_server(() => {
    code = gather(["ann", "bob"])["ann"]
    _ = send("ann", "start\n")
    _ = receive("bob")
    replies = simulate(only: [], () => tasks.map_index(4, i => {
      write_bytes_until("phone{i}", "join smith ann {code}\nlook\nlook\n", 3s, _ => false)
    }))

    expect replies.count(reply => reply.is_closed() and reply.bytes().ends_with(taken_over)) == 3
    expect replies.count(reply => not reply.is_closed()) == 1
    expect receive("ann") == taken_over and receive("bob") == ""
  })
}

test "a stuck connection that has lost its seat can't act or leave, even in a later party" {
  has_party_ended = each(false, true)
  with_server(() => {
    code = gather(["ann", "bob"])["ann"]

    // ann doesn't read, so the server is stuck on her replies and hasn't got to her last lines.
    _ = write_bytes_until("ann", "help\n".repeat(200) + "start\nquit\n", 0s, _ => true)
    wait(2s)
    expect send("phone", "join smith ann {code}\n").ends_with("when everyone is here.\n")
    if has_party_ended {
      for name in ["phone", "bob"] { close(name) }
      wait(2s)
      _ = send("phone", "join smith ann\n") + send("bob", "join smith bob\n")
    }

    last = write_bytes_until("ann", "", 5s, reply => reply.is_closed())
    expect last.bytes().ends_with(taken_over) and last.is_closed()
    expect receive("bob") == ""
      and send("bob", "look\n").starts_with("Here now: ann, bob.\nType start")
  })
}
