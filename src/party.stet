// One party: who is in it, and what each of them has yet to be sent.
import ./command { Name }

const max_guests = 5

// A player who falls further behind than this is disconnected.
pub const max_outbox_size = 32 << 10

// If `is_last` is set, the connection ends once the text has been sent.
pub data Outbox { text: Text = "", is_last: Bool = false }

fn Outbox.add(edit self, text: Str) {
  if @is_last { return }
  @is_last = @text.size + text.size > max_outbox_size
  @text.add(if @is_last { "You fell too far behind. Goodbye.\n" } else { text })
}

// The outboxes are in the order that their guests arrived.
pub type Party { outboxes: Map<Name, Outbox> = Map() }

pub type Refusal = name_taken | full

pub Refusal is Shown {
  fn text(self) -> Text {
    match self {
      :name_taken => "Someone in that party already has that name."
      :full => "That party is full."
    }
  }
}

pub fn Party.new() -> Party { Party {} }

pub fn Party.is_empty(self) -> Bool { @outboxes.is_empty() }

pub fn Party.join(edit self, name: Name) {
  if @outboxes.has(name) { fail Refusal.name_taken }
  if @outboxes.size >= max_guests { fail Refusal.full }
  @outboxes[name] = Outbox {}
  @tell_everyone("{name} has arrived. {@guest_list()}\n")
}

pub fn Party.leave(edit self, name: Name) {
  @outboxes.retain((other, _) => other != name)
  @tell_everyone("{name} has left. {@guest_list()}\n")
}

fn Party.guest_list(self) -> Text { "Here now: {@outboxes.keys().join(", ")}." }

fn Party.tell_everyone(edit self, text: Str) {
  for name in @outboxes.keys() { @outboxes[name].add(text) }
}

pub fn Party.has_output(self, name: Name) -> Bool { not @outboxes[name].text.is_empty() }

pub fn Party.take_outbox(edit self, name: Name) -> Outbox {
  replace(edit @outboxes[name], Outbox {})
}

test "a guest who doesn't read is cut off, and the others aren't" {
  var party = Party.new()
  party.join("ann")
  party.join("bob")
  for _ in 0..1000 {
    party.join("cy")
    party.leave("cy")
    expect not party.take_outbox("bob").is_last
  }

  outbox = party.take_outbox("ann")
  expect outbox.is_last and outbox.text.ends_with("You fell too far behind. Goodbye.\n")
  expect outbox.text.size < max_outbox_size + 100
}
