// Giving up on a guest who is away, or who holds the turn again after a skip.
import tasks
import server/scenarios { close, wait, write_bytes_until }
import ../main { with_server }
import ../testing/client { cards, code_in, expect_release, gather, receive, send, squeezed }
import ../testing/texts { lobby, not_waiting, released }

with scenarios

// ann begins a show, and skips bob. Then it's his turn again. Returns everyone's codes.
fn skip_bob(names: [Str], start: Str = "start") -> Map<Text, Text> {
  codes = gather(names)
  _ = send("ann", "{start}\nshow dog\n")
  wait(2m)
  _ = send("ann", "skip\n")
  for name in names[2..] { _ = send(name, "show dog\n") }
  expect send("ann", "show dog\n").ends_with("It's bob's turn.\n")
  for name in names[1..] { _ = receive(name) }
  codes
}

test "a guest who is away for two minutes in a row can be released, for the rest of the show" {
  with_server(() => {
    code = gather(["ann", "bob"])["bob"]
    _ = send("ann", "start\n")
    memories = cards(receive("bob"), "bob (you)")
    close("bob")
    wait(100s)
    _ = receive("ann")
    expect send("ann", "release bob\n") == "Give bob 20 more seconds.\n"

    _ = send("bob", "join smith bob {code}\n")
    wait(1s)
    close("bob")
    wait(100s)
    _ = receive("ann")
    expect send("ann", "release bob\n") == "Give bob 20 more seconds.\n"

    wait(20s)
    seen = send("ann", "release Bob\n")
    expect seen.starts_with("\nann releases bob's seat.\n")
    expect cards(seen, "bob (away)") == memories.map(memory => memory.upper_ascii())
    for name in ["bob", "ann", "zed", "b-o-b"] {
      expect send("ann", "release {name}\n") == not_waiting
    }

    _ = receive("bob")
    for given in [code, ""] {
      expect send("bob", "join smith bob {given}\n") == "That party is in the middle of a show.\n"
    }

    expect send("ann", "show dog\n".repeat(12)).contains("OUT OF SLOTS")
    expect code_in(send("bob", "join smith bob\n"), "bob") is some(fresh) and fresh != code
  })
}

test "a guest who returns just as two others release them gets their seat and secrets, or neither" {
  with_server(() => {
    code = gather(["ann", "bob", "cy"])["bob"]
    _ = send("ann", "start\n")
    close("bob")
    wait(2m + 1s)
    for name in ["ann", "bob", "cy"] { _ = receive(name) }

    lines: List<(Str, Text)> = [
      ("ann", "release bob"),
      ("bob", "join smith bob {code}"),
      ("cy", "release bob"),
    ]
    replies = simulate(only: [], () => tasks.map(lines, ((name, line)) => send(name, "{line}\n")))
    is_back = replies[1].contains("bob has arrived.")
    expect replies[0].count("releases bob's seat.") == if is_back { 0 } else { 1 }
    expect send("ann", "look\n").count("  ?") == if is_back { 12 } else { 6 }
  })
}

type Dodge = looks | hints | skips | releases_himself | takes_over | leaves_and_returns
type Dodges = List<Dodge> where it.size <= 4  // Each may use a slot.

test "whatever a skipped guest does short of playing, he can be released after two more minutes" (
  dodges: Dodges,
) {
  with_server(() => {
    code = skip_bob(["ann", "bob"])["bob"]
    var bob = "bob", began = Clock.monotonic()
    for dodge in dodges {
      wait(10s)
      match dodge {
        :looks => _ = send(bob, "look\n")
        :hints => _ = send(bob, "hint\n")
        :skips => _ = send(bob, "skip\n")
        :releases_himself => expect send(bob, "release bob\n") == not_waiting
        :takes_over => {
          bob.add("2")
          expect send(bob, "join smith bob {code}\n").ends_with("Your turn: show PICTURE\n")
        }
        :leaves_and_returns => {
          close(bob)
          wait(1s)
          _ = send(bob, "join smith bob {code}\n")

          // Leaving passed the turn on, so his two minutes begin again when it comes back.
          expect send("ann", "show dog\n").ends_with("It's bob's turn.\n")
          began = Clock.monotonic()
        }
      }

      _ = receive("ann") + receive(bob)
    }

    wait(began + 119.5s - Clock.monotonic())
    expect send("ann", "release bob\n") == "Give bob 1 more second.\n"
    wait(0.5s)
    seen = squeezed(send("ann", "release bob\n"))
    expect seen[0] == "ann releases bob's seat."
      and seen.count(line => line.starts_with("Slots left")) == 1
    expect seen.last()?.ends_with("Your turn: show PICTURE") == true
    expect_release(bob)

    close(bob)
    wait(5m)
    expect receive("ann") == ""
    expect send(bob, "join smith bob {code}\n")
      .ends_with("\nThat party is in the middle of a show.\n")
  })
}

test "a skip still counts after leaving and returning, but the next turn has its own two minutes" {
  with_server(() => {
    code = skip_bob(["ann", "bob"], "start easy")["bob"]
    wait(100s)
    _ = send("bob", "quit\n") + send("phone", "join smith bob {code}\n") + receive("ann")
    expect send("ann", "release bob\n") == not_waiting

    expect send("ann", "show dog\n").ends_with("It's bob's turn.\n")
    wait(100s)
    _ = receive("phone")
    expect send("ann", "release bob\n") == "Give bob 20 more seconds.\n"
    wait(20s)
    expect send("ann", "release bob\n").starts_with("\nann releases bob's seat.\n")
    expect_release("phone")
  })
}

test "a guest who acts just as two others release him is either released once, or not at all" {
  line = each("show dog\n", "quit\n")
  with_server(() => {
    _ = skip_bob(["ann", "bob", "cy"])
    wait(2m)
    lines: List<(Str, Str)> = [("ann", "release bob\n"), ("bob", line), ("cy", "release bob\n")]
    replies = simulate(only: [], () => tasks.map(lines, ((name, text)) => send(name, text)))
    wait(2s)
    seen = replies[0] + receive("ann")
    releases = seen.count("releases bob's seat.")
    expect releases + seen.count("bob shows ") + seen.count("bob has left.") == 1
    if line != "quit\n" { expect (replies[1] == released) == (releases == 1) }
    expect send("ann", "look\n").ends_with("It's cy's turn.\n")
  })
}

test "a released guest who wasn't reading gets his news and the goodbye, and can't touch a new bob" {
  with_server(() => {
    _ = skip_bob(["ann", "bob"])
    wait(2m)

    // The server is stuck on his replies, and hasn't got to his last lines.
    _ = write_bytes_until("bob", "help\n".repeat(200) + "start\nquit\n", 0s, _ => true)
    wait(2s)
    expect send("ann", "hint\nrelease bob\n" + "show dog\n".repeat(12)).contains("OUT OF SLOTS")
    expect send("phone", "join smith bob\n").contains("bob has arrived.")
    _ = receive("ann")

    last = write_bytes_until("bob", "", 5s, reply => reply.is_closed())
    expect last.is_closed() and last.bytes().contains("\nann hints: ")
    expect last.bytes().ends_with("Your turn: show PICTURE\n{released}")
    wait(2s)
    expect receive("ann") == "" and send("phone", "look\n") == "Here now: ann, bob.\n{lobby}"
  })
}
