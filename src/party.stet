// One party: who is in it, the show that they're playing, and what each of them has yet to be sent.
part party/seating, party/moves, party/announcements, privacy/party

import ./command { Move, Name }
import ./deal { Level, max_guests, min_guests }
import ./game { Game, Guest }
import ./outbox { Outbox }
import ./screen
import ./seat_code { Code }
import ./story { Picture }

// The guests are in the order that they arrived or were invited. During a show, each has a seat in
// it.
pub type Party {
  guests: List<Guest> = [],
  outboxes: Map<Name, Outbox> = Map(),
  codes: Map<Name, Code> = Map(),
  playing: Game? = none,
}
  claim @guests.size <= 5 and game.are_different(@guests.map(guest => guest.name))

  // Each person has an outbox, and no computer does.
  claim every name: Name { @outboxes.has(name) == @guests.has(Guest { name }) }

  // A code lasts, and stays the same, just while its guest is in the party or has a seat in its
  // show. A computer has none.
  claim every name: Name {
    @codes.has(name)
      == (@outboxes.has(name)
        or (@playing is some(current)
          and current.find_guest(name) is not none
          and not current.is_computer(name)))
  }

  claim every method {
    every name, code in old @codes { not @codes.has(name) or @codes[name] == code }
  }

  // The game never waits for someone who has no connection, or treats a member as having left.
  claim if @playing is some(current) {
    every name: Name { @outboxes.has(name) == current.is_person_here(name) }
  }

  // A show has just the party's computers, and is never left waiting for one.
  claim if @playing is some(current) {
    not current.awaits_computer()
      and every name: Name { has_computer(@guests, name) == current.is_computer(name) }
  }

  // Nor is it kept once it's over, when the turn may have stopped at a computer.
  claim every pub method { is_over(old @playing) or not is_over(@playing) }

  // However a show begins, the people can win it.
  claim every pub method {
    if old @playing is none and @playing is some(current) { current.is_winnable() }
  }

  // The proof of secrecy covers these three, so any other method may only empty an outbox. To add
  // one to the list, give it a case in `Event`.
  claim every pub method except [join, leave, act] {
    identical(self, Party { ..old self, outboxes: @outboxes })
      and @outboxes.keys() == (old @outboxes).keys()
      and every name, outbox in @outboxes { outbox == (old @outboxes)[name] or outbox == Outbox() }
  }

  // Only five moves tell a secret, and `act` and `apply` just pass them on. Leaving may pass the
  // turn to a computer, and `leave` says that only its slides tell any.
  claim every method except [show, hint, ask, skip, release, act, apply, leave] {
    reveals_nothing(old @playing, @playing)
  }

spec fn has_computer(guests: [Guest], name: Str) -> Bool {
  any guest in guests { guest.name == name and guest.kind is :computer(_) }
}

spec fn reveals_nothing(before: Game?, after: Game?) -> Bool {
  if before is some(was) and after is some(current) { game.reveals_nothing(was, current) }
}

pub type Refusal =
  | name_taken
  | needs_code
  | full
  | show_is_on
  | no_show
  | alone
  | no_computer
  | just_invited(Name, seconds: Int)

pub Refusal is Shown {
  fn text(self) -> Text {
    match self {
      :name_taken => "Someone in that party already has that name."
      :needs_code => "That seat needs its code."
      :full => "That party is full."
      :show_is_on => "That party is in the middle of a show."
      :no_show => "No show is on. Type start when everyone is here."
      :alone => "You need at least one more guest to share pictures with."
      :no_computer => "No computer guest has that name."
      :just_invited(name, seconds) => "Give {name} {seconds.with_noun("more second")}."
    }
  }
}

pub fn Party.new() -> Party { Party {} }

pub fn Party.is_empty(self) -> Bool { @outboxes.is_empty() }

fn seat_of(current: Game, name: Name) -> Size {
  current.find_guest(name) else panic("only a guest with a seat can be in the party during a show")
}

spec fn is_over(playing: Game?) -> Bool {
  playing is some(current) and current.ending() is not none
}
