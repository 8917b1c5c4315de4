// Talks to the server in a scene, as a player's client would.
import server/scenarios { write_bytes, write_bytes_until }
import ./texts { released }

// Sends text on the named connection, which stays open, and returns what arrives within a second.
pub fn send(connection: Str, text: Str) -> Text {
  write_bytes(connection, text, 1s).bytes().utf8_lossy()
}

pub fn receive(connection: Str) -> Text { send(connection, "") }

// Puts the guests in one party, each on a connection of the same name, and reads all that they're
// sent. Returns their codes.
pub fn gather(names: [Str]) -> ignorable Map<Text, Text> {
  codes = Map.of(
    names,
    name => ("{name}", code_in(send(name, "join smith {name}\n"), name) else panic("no code")),
  )
  for name in names { _ = receive(name) }
  codes
}

pub fn expect_release(connection: Str) {
  last = write_bytes_until(connection, "", 1s, reply => reply.is_closed())
  expect last.bytes() == released and last.is_closed()
}

// The code that a guest was told in this text, if any.
pub fn code_in(text: Str, name: Str) -> Text? {
  rest = try text.cut_text("To get this seat back, type: join smith {name} ").1
  "{rest.cut('\n').0}"
}

// What follows the line that tells a guest their code.
pub fn after_code(text: Str) -> Text {
  (line, rest) = text.cut('\n')
  expect line.starts_with("To get this seat back, type: join ")
  "{rest else ""}"
}

// The cards on the latest board in the text, for the row with this label.
pub fn cards(text: Str, label: Str) -> List<Text> {
  row = text.lines().last_where(line => line.starts_with("  {label}  "))
    else panic("no row for {label} in {text}")
  row.trim().trim_prefix(label).words().map(word => "{word}")
}

// Drops the blank lines, and the spaces that line up columns.
pub fn squeezed(text: Str) -> List<Text> {
  text.lines().filter(line => not line.is_blank()).map(line => line.words().list().join(" "))
}
