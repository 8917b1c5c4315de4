// Passing the turn on from a guest who has had it for too long.
import tasks
import server/scenarios { close, wait }
import ../main { with_server }
import ../testing/client { cards, gather, receive, send }

with scenarios

test "a guest who has had the turn for two minutes can be skipped, even if they keep looking" {
  with_server(() => {
    names: List<Str> = ["ann", "bob", "cy"]
    gather(names)
    _ = send("ann", "start\n")
    for name in ["bob", "cy"] { _ = receive(name) }
    boards = names.map(name => send(name, "look\n"))
    expect send("ann", "skip\n") == "It's your own turn.\n"

    wait(119s)
    _ = send("ann", "look\n")
    expect send("cy", "skip\n") == "Give ann 1 more second.\n"

    wait(1s)
    seen = send("cy", "skip\n")
    for seat, name in names {
      turn = if name == "bob" { "Your turn: show PICTURE\n" } else { "It's bob's turn.\n" }
      same = boards[seat].trim_suffix("Your turn: show PICTURE\n").trim_suffix("It's ann's turn.\n")
      expect (if name == "cy" { seen } else { receive(name) })
        == "\ncy skips ann's turn.\n{same}{turn}"
    }

    expect send("ann", "skip\n") == "Give bob 120 more seconds.\n"
  })
}

test "a guest whose story is complete can skip the last other, who then gets a new turn" {
  with_server(() => {
    gather(["ann", "bob"])
    ours = cards(send("ann", "start easy\n"), "ann (you)")
    _ = receive("bob")
    for at, picture in ours {
      _ = send(if at % 2 == 0 { "ann" } else { "bob" }, "show {picture}\n")
    }

    wait(2m)
    _ = receive("ann")
    seen = send("ann", "skip\n")
    expect seen.starts_with("\nann skips bob's turn.\n")
      and seen.ends_with("Your turn: show PICTURE\n")

    needed = cards(receive("bob"), "bob (you)").first_where(card => not card.starts_with("["))
    expect send("ann", "show {if needed == "dog" { "job" } else { "dog" }}\n")
      .ends_with("It's bob's turn.\n")
    expect send("ann", "skip\n") == "Give bob 120 more seconds.\n"
  })
}

test "two guests who skip at once move the turn only once" {
  with_server(() => {
    gather(["ann", "bob", "cy", "di"])
    _ = send("ann", "start\n")
    wait(2m)
    _ = simulate(only: [], () => tasks.map(["cy", "di"], name => send(name, "skip\n")))
    seen = receive("ann")
    expect seen.count(" skips ") == 1 and seen.ends_with("It's bob's turn.\n")
  })
}

type Stall = looks | hints | starts | skips | mistypes | takes_over | another_comes_and_goes
type Stalls = List<Stall> where it.size <= 8

test "whatever a guest does short of playing, their turn is safe for two minutes and no longer" (
  stalls: Stalls,
) {
  with_server(() => {
    codes = gather(["ann", "bob", "cy"])
    began = Clock.monotonic()
    _ = send("ann", "start\n")
    var ann = "ann"
    for stall in stalls {
      wait(10s)
      match stall {
        :looks => _ = send(ann, "look\n")
        :hints => _ = send(ann, "hint\n")
        :starts => _ = send(ann, "start\n")
        :skips => _ = send(ann, "skip\n")
        :mistypes => _ = send(ann, "show cat\n")
        :takes_over => {
          ann.add("2")
          expect send(ann, "join smith ann {codes["ann"]}\n").ends_with("Your turn: show PICTURE\n")
        }
        :another_comes_and_goes => {
          close("cy")
          wait(1s)
          _ = send("cy", "join smith cy {codes["cy"]}\n")
        }
      }
    }

    wait(began + 119.5s - Clock.monotonic())
    expect not send("bob", "skip\n").contains("Your turn")
    wait(0.5s)
    expect send("bob", "skip\n").ends_with("Your turn: show PICTURE\n")
  })
}
