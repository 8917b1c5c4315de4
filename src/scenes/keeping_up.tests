// Only a guest who stops reading falls behind, however much news the others make.
import random { Rng }
import tasks
import server/scenarios { close, write_bytes, write_bytes_until }
import ../main { with_server }
import ../testing/client { cards, gather, receive, send }
import ../testing/texts { fell_behind }

with scenarios

// Reads what has arrived, once a second, and expects the guest to stay connected. Returns how many
// bytes that was.
fn keep_reading(name: Str, seconds: Int) -> Int {
  var size = 0
  for _ in 0..seconds {
    _ = tasks.sleep(1s)
    reply = write_bytes_until(name, "", 1ms, _ => false)
    expect not reply.is_closed()
    size += reply.bytes().size
  }

  size
}

test "a guest who stops reading holds nobody up, and is cut off" {
  with_server(() => {
    codes = gather(["ann", "bob", "cy", "di", "ed"])
    _ = send("ann", "start\n")
    restless: List<Str> = ["cy", "di", "ed"]
    for name in restless { _ = send(name, "quit\n") }

    // This is enough news to fill ann's socket, and then her outbox before the write times out.
    for _ in 0..50 {
      _ = tasks.map(restless, name => {
        close(name)
        _ = write_bytes_until(
          name,
          "join smith {name} {codes[name]}\nquit\n",
          2s,
          reply => reply.is_closed(),
        )
      })

      expect receive("bob").ends_with("It's ann's turn.\n")
    }

    last = write_bytes("ann", "", 1s)
    expect last.bytes().ends_with(fell_behind) and last.is_closed()
    expect receive("bob").ends_with("Your turn: show PICTURE\n")
  })
}

test "a guest who keeps reading isn't cut off by someone who keeps coming and going" {
  with_server(() => {
    codes = gather(["ann", "bob", "cy"])
    _ = send("ann", "start\n")
    _ = send("cy", "quit\n")
    _ = tasks.all(
      () => tasks.map(["ann", "bob"], name => keep_reading(name, 3)),
      () => tasks.map_index(300, i => {
        _ = tasks.sleep(2ms * i)
        _ = send("visitor{i}", "join smith cy {codes["cy"]}\nquit\n")
      }),
    )

    expect cards(send("bob", "look\n"), "ann") == List.filled(6, "?")
  })
}

type Exit = quits | drops | sends_too_much

// Takes a seat if it's free, types a few commands, and is gone as soon as it can be.
fn visit(connection: Str, name: Str, code: Str, exit: Exit, edit rng: Rng) {
  commands: List<Str> = ["start", "show dog", "hint", "hint dog", "look", "help", "oops"]
  lines = ["join smith {name} {code}"] + rng.sample(commands, rng.below(3)).map(line => "{line}")
  last = match exit {
    :quits => "quit\n"
    :drops => ""
    :sends_too_much => "x".repeat(300)
  }

  _ = write_bytes_until(connection, "{lines.join("\n")}\n{last}", 1ms, _ => true)
  close(connection)
}

// The names are as long as they can be, and so are the boards.
test "whatever visitors do, a link of 8 KB a second keeps up with it" (seed: u32) {
  set_time_limit(120s)
  exit = each(Exit.all)
  is_show_on = each(false, true)
  seats: List<Str> = ["bob456789012", "cy3456789012", "di3456789012", "ed3456789012"]
  with_server(() => {
    codes = gather(["ann456789012"] + seats)
    if is_show_on { _ = send(seats[0], "start\n") }
    for name in seats { close(name) }
    _ = keep_reading("ann456789012", 1)

    (size, _) = tasks.all(
      () => keep_reading("ann456789012", 3),
      () => tasks.map_index(300, i => {
        var rng = random.stream(seed, i)
        _ = tasks.sleep(10ms * i)
        name = seats[rng.below(4)]
        visit("visitor{i}", name, codes[name], exit, edit rng)
      }),
    )

    expect 0 < size < 3 * 8000
  })
}

// Above, visitors who have the code take a seat over from each other, which sends ann nothing.
test "a link of 8 KB a second keeps up with guests who come back as soon as they've left" {
  seats: List<Str> = ["bob456789012", "cy3456789012", "di3456789012", "ed3456789012"]
  has_warning = each(false, true)
  with_server(() => {
    codes = gather(["ann456789012"] + seats)
    _ = send(seats[0], "start\n")
    for name in seats { close(name) }
    _ = keep_reading("ann456789012", 1)
    if has_warning {
      expect send("ann456789012", "show dog\n".repeat(5)).contains("This show can't be won now")
    }

    end = Clock.monotonic() + 3s
    (size, _) = tasks.all(
      () => keep_reading("ann456789012", 3),
      () => tasks.map(
        seats,
        name => while Clock.monotonic() < end {
          _ = write_bytes_until(
            name,
            "join smith {name} {codes[name]}\nquit\n",
            2s,
            reply => reply.is_closed(),
          )
          close(name)
        },
      ),
    )

    expect 0 < size < 3 * 8000
  })
}

test "a link of 8 KB a second keeps up with a guest who invites and dismisses without a pause" {
  with_server(() => {
    gather(["ann456789012", "bob456789012"])
    burst = ["cy3456789012", "di3456789012", "ed3456789012"]
      .map(name => "dismiss {name}\ninvite {name}\n")
      .join("")
      .repeat(5)
    end = Clock.monotonic() + 3s
    (size, _) = tasks.all(
      () => keep_reading("ann456789012", 3),
      () => while Clock.monotonic() < end { _ = send("bob456789012", burst) },
    )

    expect 0 < size < 3 * 8000
  })
}
