// Lines that are mistyped, too long, or too long in coming.
import server/scenarios { wait, write_bytes }
import ../main { with_server }
import ../testing/client { gather, receive, send }

with scenarios

test "a typo is forgiven, but an endless line or a browser isn't" {
  with_server(() => {
    gather(["ann"])
    expect send("ann", "\n  \n") == ""
    expect send("ann", "shwo dog\n").starts_with("That isn't a command.")

    reply = write_bytes("ann", "x".repeat(300), 1s)
    expect reply.bytes() == "That line is too long. Goodbye.\n" and reply.is_closed()

    browser = write_bytes("browser", "POST / HTTP/1.1\r\n\r\njoin smith eve\n", 1s)
    expect browser.is_closed() and not browser.bytes().contains("eve")
  })
}

test "a guest may be quiet for half an hour" {
  with_server(() => {
    gather(["ann"])
    wait(29m)
    expect receive("ann") == ""
    wait(1m)
    expect receive("ann") == "You've been quiet for too long. Goodbye.\n"
  })
}

test "the turn passes on from a guest who is cut off for silence" {
  with_server(() => {
    gather(["ann", "bob"])
    _ = send("ann", "start\n")
    wait(29m)
    expect send("bob", "look\n").ends_with("It's ann's turn.\n")
    wait(2m)
    seen = receive("bob")
    expect seen.starts_with("ann has left.") and seen.ends_with("Your turn: show PICTURE\n")
  })
}
