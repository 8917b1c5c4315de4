// Lines that are mistyped, too long, or too long in coming.
import server/scenarios { wait, write_bytes }
import ../main { with_server }
import ../testing/client { cards, gather, receive, send }

with scenarios

// ann and bob join, ann starts a show, and both read their boards. Returns ann's code.
fn start_show() -> ignorable Text {
  code = gather(["ann", "bob"])["ann"]
  _ = send("ann", "start\n") + receive("bob")
  code
}

test "a mistyped command is explained to its guest alone, and changes nothing" {
  bad_picture = "Name one picture: school, seaside, job, dog, house, baby, dance, train."
  bad_join = "Type join PARTY NAME. Each is one word of up to 12 letters (a to z) or digits."
  unknown = "That isn't a command. Type help for the list."
  mistakes: List<(Str, Str)> = [
    ("start soon", "The levels are easy, normal, hard."),
    ("show", bad_picture),
    ("hint cat", bad_picture),
    ("join smith", bad_join),
    ("skip bob", unknown),
    ("look around", unknown),
    ("quit now", unknown),
  ]
  with_server(() => {
    start_show()
    board = send("ann", "look\n")
    expect board.ends_with("Your turn: show PICTURE\n")
    for (line, reply) in mistakes {
      expect send("ann", "{line}\n") == "{reply}\n"
      expect receive("bob") == "" and send("ann", "look\n") == board
    }
  })
}

test "during a show, a bad name is refused first for invite, but not for dismiss" {
  with_server(() => {
    start_show()
    expect send("ann", "invite you\n") == "That name would be confusing. Pick another.\n"
    expect send("ann", "invite g-ma\n") == "Type invite NAME.\n"
    expect send("ann", "dismiss g-ma\n") == "That party is in the middle of a show.\n"
  })
}

test "a line may have 256 bytes, and a longer one ends the connection but keeps the seat" {
  with_server(() => {
    code = start_show()
    board = send("ann", "look\n")
    expect send("ann", "{"look".pad_end(256)}\n") == board

    last = write_bytes("ann", "{"look".pad_end(257)}\n", 2s)
    expect last.bytes() == "That line is too long. Goodbye.\n" and last.is_closed()
    expect receive("bob").starts_with("ann has left.")
    back = send("phone", "join smith ann {code}\n")
    expect cards(back, "ann (you)") == cards(board, "ann (you)")
  })
}

test "a typo is forgiven, but an endless line or a browser isn't" {
  with_server(() => {
    gather(["ann"])
    expect send("ann", "\n  \n") == ""
    expect send("ann", "shwo dog\n").starts_with("That isn't a command.")

    reply = write_bytes("ann", "x".repeat(300), 1s)
    expect reply.bytes() == "That line is too long. Goodbye.\n" and reply.is_closed()

    browser = write_bytes("browser", "POST / HTTP/1.1\r\n\r\njoin smith eve\n", 1s)
    expect browser.is_closed() and not browser.bytes().contains("eve")
  })
}

test "a guest may be quiet for half an hour" {
  with_server(() => {
    gather(["ann"])
    wait(29m)
    expect receive("ann") == ""
    wait(1m)
    expect receive("ann") == "You've been quiet for too long. Goodbye.\n"
  })
}

test "the turn passes on from a guest who is cut off for silence" {
  with_server(() => {
    gather(["ann", "bob"])
    _ = send("ann", "start\n")
    wait(29m)
    expect send("bob", "look\n").ends_with("It's ann's turn.\n")
    wait(2m)
    seen = receive("bob")
    expect seen.starts_with("ann has left.") and seen.ends_with("Your turn: show PICTURE\n")
  })
}
