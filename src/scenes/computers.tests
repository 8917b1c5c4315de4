// Inviting, dismissing, asking and playing with computer guests.
import tasks
import server/scenarios { wait }
import ../main { with_server }
import ../testing/client { after_code, cards, code_in, gather, receive, send, squeezed }
import ../testing/texts { lobby, lone_lobby, not_waiting }

with scenarios

// ann joins and invites gran, and then the others join. Returns ann's code.
fn gather_with_gran(others: [Str]) -> ignorable Text {
  code = gather(["ann"])["ann"]
  expect send("ann", "invite gran\n")
    == "ann invites gran. Here now: ann, gran (computer).\n{lobby}"
  gather(others)
  if not others.is_empty() { _ = receive("ann") }
  code
}

test "an invitation is refused as joining would be" {
  with_server(() => {
    gather_with_gran([])
    _ = receive("di")
    for name in ["Gran", "ann"] {
      expect send("ann", "invite {name}\n") == "Someone in that party already has that name.\n"
    }

    expect send("ann", "invite everyone\n") == "That name would be confusing. Pick another.\n"
    expect send("di", "join smith all\n") == "That name would be confusing. Pick another.\n"
    for line in ["invite\n", "invite aunt mary\n"] {
      expect send("ann", line) == "Type invite NAME.\n"
    }

    _ = send("ann", "invite pop\ninvite bob\ninvite cy\n")
    expect send("ann", "invite di\n") == "That party is full.\n"
    expect send("di", "join smith di\n") == "That party is full.\n"

    wait(1s)
    expect send("ann", "dismiss gran\n").starts_with("ann sends gran home.")
    expect code_in(send("di", "join smith gran\n"), "gran") is not none
    expect receive("ann")
      == "gran has arrived. Here now: ann, pop (computer), bob (computer), cy (computer), gran.\n{lobby}"
  })
}

test "any person may dismiss a computer, once it has been there for a second" {
  with_server(() => {
    gather_with_gran([])
    expect send("ann", "dismiss gran\n") == "Give gran 1 more second.\n"
    expect send("ann", "dismiss\n") == "Type dismiss NAME.\n"
    for name in ["ann", "zed", "g-ma"] {
      expect send("ann", "dismiss {name}\n") == "No computer guest has that name.\n"
    }

    wait(1s)
    expect send("ann", "dismiss Gran\n") == "ann sends gran home. Here now: ann.\n{lone_lobby}"
    expect send("ann", "start\n") == "You need at least one more guest to share pictures with.\n"

    _ = send("ann", "invite gran\n")
    gather(["bob"])
    wait(1s)
    _ = receive("ann")
    news = "bob sends gran home. Here now: ann, bob.\n{lobby}"
    expect send("bob", "dismiss gran\n") == news and receive("ann") == news
  })
}

test "of guests who invite and join at once, no more get in than there are seats, or twice" {
  with_server(() => {
    gather(["ann", "bob"])
    lines: List<(Str, Str)> = [
      ("ann", "invite gran\ninvite pop\n"),
      ("bob", "invite gran\ninvite di\n"),
      ("gran", "join smith gran\n"),
      ("cy", "join smith cy\n"),
    ]
    _ = simulate(only: [], () => tasks.map(lines, ((name, line)) => send(name, line)))
    _ = receive("ann")
    here = squeezed(send("ann", "look\n"))[0]
    expect here.count(", ") == 4 and here.count("gran") <= 1
  })
}

test "a computer's seat is nobody's to take, and the party ends with its last person" {
  with_server(() => {
    code = gather_with_gran(["bob"])
    _ = send("ann", "quit\n")
    expect receive("bob") == "ann has left. Here now: gran (computer), bob.\n{lobby}"

    board = send("bob", "start\n")
    expect cards(board, "gran (computer)") == List.filled(6, "?")
    expect cards(board, "bob (you)").all(card => not card.starts_with("["))
    expect not board.contains(" shows ") and board.ends_with("Your turn: show PICTURE\n")
    for line in ["invite pop\n", "invite bob\n", "dismiss gran\n", "dismiss zed\n"] {
      expect send("bob", line) == "That party is in the middle of a show.\n"
    }

    expect send("bob", "release gran\n") == not_waiting

    _ = receive("new")
    for given in ["", code] {
      expect send("new", "join smith gran {given}\n")
        == "Someone in that party already has that name.\n"
    }

    _ = send("bob", "quit\n")
    expect after_code(send("new", "join smith gran\n"))
      == "gran has arrived. Here now: gran.\n{lone_lobby}"
  })
}

test "any person may ask a computer for its hint, whoever's turn it is" {
  with_server(() => {
    gather_with_gran(["bob"])
    for name in ["gran", "zed"] {
      expect send("ann", "ask {name}\n") == "No show is on. Type start when everyone is here.\n"
    }

    _ = send("ann", "start\n") + receive("bob")
    expect send("bob", "ask\n") == "Type ask NAME.\n"
    for name in ["ann", "bob", "zed", "g-ma"] {
      expect send("bob", "ask {name}\n") == "No computer guest has that name.\n"
    }

    expect send("bob", "ask gran\nask gran\n").count("\ngran hints: \"I'll need ") == 2
    seen = receive("ann")
    expect not cards(seen, "gran (computer)").has("?") and cards(seen, "bob") == List.filled(6, "?")
    expect seen.ends_with("Hints left: 1. Your turn: show PICTURE\n")
    expect send("bob", "ask gran\n") == "That hint would tell the others nothing new.\n"
  })
}

test "a skip or a departure is followed by the computer's slide, and then one board" {
  is_skipped = each(true, false)
  with_server(() => {
    gather_with_gran(["bob"])
    _ = send("ann", "start\n") + receive("bob")
    wait(2m)
    seen = squeezed(
      if is_skipped { send("bob", "skip\n") } else { send("ann", "quit\n") + receive("bob") }
    )
    expect seen[0]
      == if is_skipped {
        "bob skips ann's turn."
      } else {
        "ann has left. Here now: gran (computer), bob."
      }

    expect seen[1].starts_with("gran shows ")
    expect seen.size == 6 and seen[5].ends_with("Your turn: show PICTURE")
    if is_skipped {
      own = squeezed(receive("ann"))
      expect own[..2] == seen[..2] and own.size == 6 and own[5].ends_with("It's bob's turn.")
      expect send("ann", "skip\n") == "Give bob 120 more seconds.\n"
    }
  })
}
