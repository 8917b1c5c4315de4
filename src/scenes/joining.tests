// Joining and leaving a party between shows.
import tasks
import server/scenarios { close, wait, write_bytes }
import ../main { with_server }
import ../testing/client { after_code, gather, receive, send }
import ../testing/texts { lone_lobby }

with scenarios

test "guests hear who comes and goes, in their own party alone" {
  with_server(() => {
    expect receive("ann").starts_with("Welcome to One Wedding Slideshow!\n")
    expect after_code(send("ann", "join smith Ann\r\n"))
      .starts_with("ann has arrived. Here now: ann.\n")
    _ = send("cy", "join jones cy\n")
    _ = send("bob", "join smith bob\n")
    expect receive("ann").starts_with("bob has arrived. Here now: ann, bob.\n")

    expect write_bytes("bob", "quit\n", 1s).is_closed()
    expect receive("ann") == "bob has left. Here now: ann.\n{lone_lobby}"
    expect receive("cy") == ""
  })
}

test "a name is free again once its connection drops" {
  with_server(() => {
    gather(["ann"])
    expect send("other", "join smith ANN\n").ends_with("already has that name.\n")
    close("ann")
    wait(1s)
    expect after_code(send("other", "join smith ann\n"))
      .starts_with("ann has arrived. Here now: ann.\n")
    expect send("other", "join jones ann\n") == "You're already in a party.\n"
  })
}

test "a guest can't have a name such as nobody or everyone, though a party can" {
  with_server(() => {
    _ = receive("ann")
    for name in ["Nobody", "you", "everyone", "ALL", "both", "none"] {
      expect send("ann", "join smith {name}\n") == "That name would be confusing. Pick another.\n"
    }

    expect send("ann", "join nobody young\n").contains("young has arrived. Here now: young.\n")
  })
}

test "of seven guests who join at once, five get in" {
  with_server(() => {
    replies = simulate(only: [], () => tasks.map_index(7, i => send("g{i}", "join smith g{i}\n")))
    expect replies.count(reply => reply.contains("has arrived")) == 5
    expect replies.count(reply => reply.ends_with("That party is full.\n")) == 2
  })
}
