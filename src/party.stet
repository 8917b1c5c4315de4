// One party: who is in it, the show that they're playing, and what each of them has yet to be sent.
import random
import ./command { Move, Name }
import ./deal { GuestCount, Level, max_guests }
import ./game { Game }
import ./screen

// A player who falls further behind than this is disconnected.
pub const max_outbox_size = 32 << 10

// If `is_last` is set, the connection ends once the text has been sent.
pub data Outbox { text: Text = "", is_last: Bool = false }

fn Outbox.add(edit self, text: Str) {
  if @is_last { return }
  @is_last = @text.size + text.size > max_outbox_size
  @text.add(if @is_last { "You fell too far behind. Goodbye.\n" } else { text })
}

// The outboxes are in the order that their guests arrived. During a show, each has a seat in it.
pub type Party { outboxes: Map<Name, Outbox> = Map(), playing: Game? = none }
  claim @outboxes.size <= 5

  // The game never waits for someone who has no connection, or treats a member as having left.
  claim if @playing is some(current) {
    every name: Name { @outboxes.has(name) == current.is_here(name) }
  }

pub type Refusal = name_taken | full | show_is_on | no_show | alone

pub Refusal is Shown {
  fn text(self) -> Text {
    match self {
      :name_taken => "Someone in that party already has that name."
      :full => "That party is full."
      :show_is_on => "That party is in the middle of a show."
      :no_show => "No show is on. Type start when everyone is here."
      :alone => "You need at least one more guest to share pictures with."
    }
  }
}

pub fn Party.new() -> Party { Party {} }

pub fn Party.is_empty(self) -> Bool { @outboxes.is_empty() }

pub fn Party.join(edit self, name: Name) {
  claim succeeds
    == (not (old @outboxes).has(name)
      and (old @outboxes).size < 5
      and if old @playing is some(current) { current.find_guest(name) is not none })
  claim if fails { identical(self, old self) }
  claim if succeeds {
    every other: Name {
      @outboxes.has(other) == (other == name or (old @outboxes).has(other))
    }
  }

  if @outboxes.has(name) { fail Refusal.name_taken }
  if @outboxes.size >= max_guests { fail Refusal.full }
  if edit @playing is some(current) {
    current.come_back(current.find_guest(name) else fail Refusal.show_is_on)
  }

  @outboxes[name] = Outbox {}
  @announce("{name} has arrived. {@guest_list()}\n")
}

pub fn Party.leave(edit self, name: Name) {
  claim every other: Name {
    @outboxes.has(other) == (other != name and (old @outboxes).has(other))
  }

  if edit @playing is some(current) { current.leave(seat_of(current, name)) }
  @outboxes.retain((other, _) => other != name)
  @announce("{name} has left. {@guest_list()}\n")
}

// `seed` decides the deal, if the move starts a show.
pub fn Party.act(edit self, name: Name, move: Move, seed: u64) {
  claim if move is :start(_) {
    succeeds == (old @playing is none and (old @outboxes).size >= 2)
  }

  claim if move is :show(_) {
    succeeds == (old @playing is some(current) and current.awaits_slide_from(name))
  }

  claim if fails { self == old self }

  match move {
    :start(level) => @start(name, level, seed)
    :show(picture) => {
      edit current = @playing else fail Refusal.no_show
      served = current.show(seat_of(current, name), picture)
      @announce(screen.slide(name, picture, served))
    }
    :hint(first) => {
      edit current = @playing else fail Refusal.no_show
      memories = current.hint(seat_of(current, name), first)
      @announce(screen.hint(name, memories))
    }
    :look => {
      if @playing is none { @outboxes[name].add("{@guest_list()}\n") }
      @send_status(name)
    }
  }
}

fn Party.start(edit self, name: Name, level: Level, seed: u64) {
  if @playing is not none { fail Refusal.show_is_on }
  guests = GuestCount.of(@outboxes.size) else fail Refusal.alone
  var rng = random.new(seed)
  @playing = game.new(@outboxes.keys(), deal.draw(edit rng, guests, level))
  @announce(screen.opening(name))
}

fn seat_of(current: Game, name: Name) -> Size {
  current.find_guest(name) else panic("only a guest with a seat can be in the party during a show")
}

// Tells everyone what happened, and then how things stand. A show that's over is put away.
fn Party.announce(edit self, news: Str) {
  @tell_everyone(news)
  if @playing?.ending() is some(ending) {
    @playing = none
    @tell_everyone(screen.finale(ending))
  }

  for name in @outboxes.keys() { @send_status(name) }
}

fn Party.send_status(edit self, name: Name) {
  status = match @playing {
    some(current) => screen.board(current.view(seat_of(current, name)))
    none => screen.lobby(@outboxes.size)
  }

  @outboxes[name].add(status)
}

fn Party.guest_list(self) -> Text { "Here now: {@outboxes.keys().join(", ")}." }

fn Party.tell_everyone(edit self, text: Str) {
  for name in @outboxes.keys() { @outboxes[name].add(text) }
}

pub fn Party.has_output(self, name: Name) -> Bool { not @outboxes[name].text.is_empty() }

pub fn Party.take_outbox(edit self, name: Name) -> Outbox {
  replace(edit @outboxes[name], Outbox {})
}

test "a guest who doesn't read is cut off, and the others aren't" {
  var party = Party.new()
  party.join("ann")
  party.join("bob")
  for _ in 0..1000 {
    party.join("cy")
    party.leave("cy")
    expect not party.take_outbox("bob").is_last
  }

  outbox = party.take_outbox("ann")
  expect outbox.is_last and outbox.text.ends_with("You fell too far behind. Goodbye.\n")
  expect outbox.text.size < max_outbox_size + 100
}

type Visitor = ann | bob | cy
type Step = arrive | depart | act(Move)

test "whatever guests do, those in the party are the ones seated and here" (
  steps: [(Visitor, Step)],
  seed: u64,
) {
  var party = Party.new()
  for visitor in Visitor.all { party.join("{visitor.name}") }
  party.act("ann", :start(:hard), seed)

  for (visitor, step) in steps {
    name: Name = "{visitor.name}"
    is_member = party.outboxes.has(name)
    match step {
      :arrive => party.join(name) catch _ {}
      :depart => if is_member { party.leave(name) }
      :act(move) => if is_member {
        party.act(name, move, seed) catch _ {}
      }
    }

    if party.playing is some(current) {
      here = current.view(0).rows.filter(row => row.is_here).map(row => row.name)
      expect here.sorted() == party.outboxes.keys().sorted()
    }
  }
}
