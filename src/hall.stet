// The state that all connections share. A change runs on a draft, so if it fails or panics, the
// state stays as it was and the other connections carry on.
import shared_state { SharedState, Table, Visitor }
import tasks
import ./command { Move, Name }
import ./outbox { Outbox }
import ./party { Parting, Party }
import ./screen
import ./seat_code { Code }

const party_changed = tasks.Notify.new()

pub shared port Shared = SharedState<Hall>

// A party lasts only while someone is in it, so the limit on connections bounds these tables too.
pub type Hall {
  parties: Table<Name, Party> = Table(),
  holders: Table<(Name, Name), Int> = Table(),  // a Member's id, by its party and name
  partings: Table<Int, Outbox> = Table(),       // what's left to send a Member that lost its seat
  last_id: Int = 0,
}

fn Hall.visit_tables(edit self, edit visitor: Visitor) {
  @parties.visit(edit visitor)
  @holders.visit(edit visitor)
  @partings.visit(edit visitor)
}

// This is false once the seat has been taken over or released. No id is used twice, so it stays
// false even if the old connection outlives the party.
fn Hall.is_holder(self, party_name: Name, name: Name, id: Int) -> Bool {
  @holders.get((party_name, name)) == id
}

// The one way that a connection loses its seat to someone else, by a takeover or a release. It's
// left with just this outbox.
fn Hall.unseat(edit self, party_name: Name, name: Name, take last: Outbox) {
  proved require last.goodbye is not none

  @partings.put(@holders.at((party_name, name)), last)
  @holders.remove((party_name, name))
}

// Whether every goodbye that was waiting still is.
spec fn keeps_partings(before: Hall, after: Hall) -> Bool {
  every id: Int {
    if before.partings.has(id) { after.partings.has(id) }
  }
}

// Whether every other party is as it was, and every other seat is held by the same member.
spec fn changes_only(party_name: Name, name: Str, before: Hall, after: Hall) -> Bool {
  after.last_id >= before.last_id
    and every other: Name {
      other == party_name or identical(after.parties.get(other), before.parties.get(other))
    }
    and every seat: (Name, Name) {
      (seat.0 == party_name and seat.1 == name)
        or after.holders.get(seat) == before.holders.get(seat)
    }
}

pub fn new() -> SharedState<Hall> { shared_state.new(Hall {}, Hall.visit_tables) }

// A connection's place in a party. However the connection ends, dropping this gives the place up,
// unless it has been taken over or released.
pub unique type Member {
  party_name: Name,
  name: Name,
  id: Int,
  pub readonly greeting: Text,  // This may have the guest's code, so it's for them alone.
} cleanup leave(party_name, name, id)

pub fn join(party_name: Name, name: Name, given: Text?) -> Member {
  claim before Party.join(_, joiner, offered, fresh) {
    joiner == name and offered == given and last seat_code.draw() returned fresh
  }

  claim if succeeds { result.party_name == party_name and result.name == name }
  claim if succeeds {
    any Party.join returned code { result.greeting == greeting(party_name, name, code) }
  }

  fresh = seat_code.draw()
  (id, code) = shared_state.change(Shared, (hall, tx) => {
    claim changes_only(party_name, name, old hall, hall) and keeps_partings(old hall, hall)
    claim if succeeds {
      hall.holders.get((party_name, name)) == result.0
        and result.0 == hall.last_id
        and result.0 > (old hall).last_id
    }

    // A connection whose seat is taken over is told just that.
    claim if succeeds and (old hall).holders.get((party_name, name)) is some(previous) {
      hall.partings.get(previous) == Outbox().ending_with(:taken_over)
    }

    told = hall.parties.get_or_insert(party_name, Party.new()).join(name, given, fresh)
    if hall.holders.has((party_name, name)) {
      hall.unseat(party_name, name, Outbox().ending_with(:taken_over))
    }

    hall.last_id += 1
    hall.holders.put((party_name, name), hall.last_id)
    tx.wake_all(party_changed.derive_from_text(party_name))
    (hall.last_id, told)
  })

  Member { party_name, name, id, greeting: greeting(party_name, name, code) }
}

fn greeting(party_name: Name, name: Name, told: Code?) -> Text {
  told.map(code => screen.way_back(party_name, name, code)) else ""
}

fn leave(party_name: Name, name: Name, id: Int) {
  claim before Party.leave(_, leaver, now) {
    leaver == name and last Clock.monotonic() returned now
  }

  claim Party.leave returned _ or Hall.is_holder(_, party_name, name, id) returned false

  shared_state.change(Shared, (hall, tx) => {
    claim changes_only(party_name, name, old hall, hall)
    claim (old hall).is_holder(party_name, name, id)
      or identical(hall, Hall { ..old hall, partings: hall.partings })
    claim every other: Int {
      other == id or hall.partings.get(other) == (old hall).partings.get(other)
    }

    hall.partings.remove(id)
    if not hall.is_holder(party_name, name, id) { return }
    hall.holders.remove((party_name, name))
    edit found = hall.parties.at_to_edit(party_name)
    found.leave(name, Clock.monotonic())
    if found.is_empty() { hall.parties.remove(party_name) }
    tx.wake_all(party_changed.derive_from_text(party_name))
  })
}

pub fn Member.act(self, move: Move) {
  claim before Party.act(_, name, asked, _, now) {
    name == @name and asked == move and last Clock.monotonic() returned now
  }

  claim if succeeds {
    Party.act returned _ or Hall.is_holder(_, @party_name, @name, @id) returned false
  }

  // Nobody can foresee a deal, since its seed is 64 bits fresh from the system.
  claim before Party.act(_, _, _, seed, _) {
    last Random.bytes(8) returned bytes and bytes.le64(0) == seed
  }

  seed = Random.bytes(8).le64(0) else panic("eight bytes hold a u64")
  shared_state.change(Shared, (hall, tx) => {
    claim if move is :release(released) {
      changes_only(@party_name, released, old hall, hall)
    } else {
      changes_only(@party_name, @name, old hall, hall)
        and identical(hall.holders, (old hall).holders)
    }

    claim (old hall).is_holder(@party_name, @name, @id) or identical(hall, old hall)
    claim keeps_partings(old hall, hall)

    // A move gives nobody a seat, and a connection that loses one has its goodbye waiting.
    claim every seat: (Name, Name) {
      hall.holders.get(seat) == (old hall).holders.get(seat)
        or (hall.holders.get(seat) is none
          and (old hall).holders.get(seat) is some(id)
          and hall.partings.get(id) is some(outbox)
          and outbox.goodbye is not none)
    }

    if not hall.is_holder(@party_name, @name, @id) { return }
    parting = hall.parties.at_to_edit(@party_name).act(@name, move, seed, Clock.monotonic())
    if parting is some(Parting { name, outbox }) { hall.unseat(@party_name, name, outbox) }
    tx.wake_all(party_changed.derive_from_text(@party_name))
  })
}

// This is woken whenever the member may have something new to be sent.
pub fn Member.notify(self) -> tasks.Notify { party_changed.derive_from_text(@party_name) }

pub fn Member.holds_seat(self) -> Bool {
  shared_state.read(Shared, hall => hall.is_holder(@party_name, @name, @id))
}

pub fn Member.has_output(self) -> Bool {
  shared_state.read(Shared, hall => {
    not hall.is_holder(@party_name, @name, @id) or hall.parties.at(@party_name).has_output(@name)
  })
}

pub fn Member.take_outbox(self) -> Outbox {
  claim before Party.take_outbox(_, name) { name == @name }
  claim Party.take_outbox returned result
    or Hall.is_holder(_, @party_name, @name, @id) returned false

  shared_state.change(Shared, (hall, _) => {
    claim changes_only(@party_name, @name, old hall, hall) and keeps_partings(old hall, hall)
    claim (old hall).is_holder(@party_name, @name, @id)
      or (identical(hall, old hall) and hall.partings.get(@id) == result)

    if not hall.is_holder(@party_name, @name, @id) { return hall.partings.at(@id) }
    hall.parties.at_to_edit(@party_name).take_outbox(@name)
  })
}
