// Handles one connection: it reads the player's lines, and sends what their party has for them.
import net
import tasks
import server/listener
import ./command { Command }
import ./hall { Member }
import ./outbox { max_outbox_size }
import ./party
import ./screen

const max_line_size = 256

pub const options: listener.Options = listener.Options {
  idle_timeout: 30m,  // People think, and wait for each other.
  shutdown_timeout: 4s,
  files_per_connection: 0,
  memory_per_connection: 3 * max_outbox_size,
  // A deal searches up to 7^5 positions.
  limits: tasks.Limits { cpu: :per_slice(10s), memory: 16 << 20 },
}

const welcome = "Welcome to One Wedding Slideshow!\nType join PARTY NAME, as in: join smith ann\nType help for the rules.\n"

pub fn handle_connection(edit connection: listener.Connection) {
  connection.send(welcome)
  member = admit(edit connection) else return
  free_at = Clock.monotonic() + party.min_stay
  play(edit connection, member) catch reason {
    leave_at(free_at, member)
    fail reason
  }

  leave_at(free_at, member)
}

// Dropping the member gives up its seat.
fn leave_at(time: MonotonicTime, take member: Member) {
  if member.holds_seat() { _ = tasks.sleep(max(time - Clock.monotonic(), 0s)) }
}

// Reads lines until the player has joined a party. Returns none if they quit instead.
fn admit(edit connection: listener.Connection) -> Member? {
  loop {
    connection.mark_idle()  // A shutdown doesn't wait for a connection that is between commands.
    line = connection.read_line(max_line_size)
    match understand(edit connection, line) else continue {
      :join(party_name, name, code) => {
        return hall.join(party_name, name, code) catch refusal {
          connection.send("{refusal}\n")
          continue
        }
      }
      :move(_) => connection.send("Join a party first: join PARTY NAME\n")
      :help => connection.send(screen.help())
      :quit => return none
    }
  }
}

fn play(edit connection: listener.Connection, member: Member) {
  connection.send(member.greeting)
  while send_outbox(edit connection, member) {
    connection.mark_idle()
    line = connection.read_line_or(max_line_size, member.notify(), () => member.has_output())
      else continue
    match understand(edit connection, line) else continue {
      :join(_, _, _) => connection.send("You're already in a party.\n")
      :move(move) => member.act(move) catch refusal {
        // News may have come since the last send, and be the reason for the refusal.
        if not send_outbox(edit connection, member) { return }
        connection.send("{refusal}\n")
      }
      :help => connection.send(screen.help())
      :quit => return
    }
  }
}

// Returns false if the member has been cut off, or their seat taken over or released.
fn send_outbox(edit connection: listener.Connection, member: Member) -> Bool {
  outbox = member.take_outbox()
  if outbox.goodbye is some(goodbye) {
    connection.send(outbox.news + goodbye.text)
    return false
  }

  connection.send(outbox.news)
  true
}

// A typo doesn't end the connection, since it would cost the player their place in the party.
fn understand(edit connection: listener.Connection, line: [u8]) -> Command? {
  if line.trim().is_empty() { return none }
  command.parse(line) catch mistake {
    connection.send("{mistake}\n")
    none
  }
}

// The listener calls this whenever a connection ends, unless handle_connection returned normally.
pub fn send_goodbye(socket: net.Conn, reason: listener.EndReason) {
  goodbye = match reason {
    :full => "The server is full. Try again later.\n"
    :draining => "The server is shutting down. Goodbye.\n"
    :idle => "You've been quiet for too long. Goodbye.\n"
    :too_long => "That line is too long. Goodbye.\n"
    :stopped(_) | :closed | :aborted => return
  }

  _ = Net.write(socket, goodbye)
}
