// The state that all connections share. A change runs on a draft, so if it fails or panics, the
// state stays as it was and the other connections carry on.
import shared_state { SharedState, Table, Visitor }
import tasks
import ./command { Move, Name }
import ./party { Outbox, Party }
import ./screen
import ./seat_code

const party_changed = tasks.Notify.new()

pub shared port Shared = SharedState<Hall>

// A party lasts only while someone is in it, so the limit on connections bounds this table too.
pub type Hall { parties: Table<Name, Party> = Table() }

fn Hall.visit_tables(edit self, edit visitor: Visitor) { @parties.visit(edit visitor) }

spec fn changes_only(party_name: Name, before: Hall, after: Hall) -> Bool {
  every other: Name {
    other == party_name or identical(after.parties.get(other), before.parties.get(other))
  }
}

pub fn new() -> SharedState<Hall> { shared_state.new(Hall {}, Hall.visit_tables) }

// A connection's place in a party. However the connection ends, dropping this gives the place up.
pub unique type Member {
  party_name: Name,
  name: Name,
  pub readonly greeting: Text,  // This has the guest's code, so it's for their connection alone.
} cleanup leave(party_name, name)

pub fn join(party_name: Name, name: Name, given: Text?) -> Member {
  claim before Party.join(_, joiner, offered, fresh) {
    joiner == name and offered == given and last seat_code.draw() returned fresh
  }

  claim if succeeds { result.party_name == party_name and result.name == name }
  claim if succeeds {
    any Party.join returned code { result.greeting == screen.way_back(party_name, name, code) }
  }

  fresh = seat_code.draw()
  code = shared_state.change(Shared, (hall, tx) => {
    claim changes_only(party_name, old hall, hall)

    tx.wake_all(party_changed.derive_from_text(party_name))
    hall.parties.get_or_insert(party_name, Party.new()).join(name, given, fresh)
  })

  Member { party_name, name, greeting: screen.way_back(party_name, name, code) }
}

fn leave(party_name: Name, name: Name) {
  claim before Party.leave(_, leaver, now) {
    leaver == name and last Clock.monotonic() returned now
  }

  claim Party.leave returned _

  shared_state.change(Shared, (hall, tx) => {
    claim changes_only(party_name, old hall, hall)

    edit found = hall.parties.at_to_edit(party_name)
    found.leave(name, Clock.monotonic())
    if found.is_empty() { hall.parties.remove(party_name) }
    tx.wake_all(party_changed.derive_from_text(party_name))
  })
}

pub fn Member.act(self, move: Move) {
  claim before Party.act(_, name, asked, _, now) {
    name == @name and asked == move and last Clock.monotonic() returned now
  }

  claim if succeeds { Party.act returned _ }

  // Nobody can foresee a deal, since its seed is 64 bits fresh from the system.
  claim before Party.act(_, _, _, seed, _) {
    last Random.bytes(8) returned bytes and bytes.le64(0) == seed
  }

  seed = Random.bytes(8).le64(0) else panic("eight bytes hold a u64")
  shared_state.change(Shared, (hall, tx) => {
    claim changes_only(@party_name, old hall, hall)

    hall.parties.at_to_edit(@party_name).act(@name, move, seed, Clock.monotonic())
    tx.wake_all(party_changed.derive_from_text(@party_name))
  })
}

// This is woken whenever the member may have something new to be sent.
pub fn Member.notify(self) -> tasks.Notify { party_changed.derive_from_text(@party_name) }

pub fn Member.has_output(self) -> Bool {
  shared_state.read(Shared, hall => hall.parties.at(@party_name).has_output(@name))
}

pub fn Member.take_outbox(self) -> Outbox {
  claim before Party.take_outbox(_, name) { name == @name }
  claim Party.take_outbox returned result

  shared_state.change(Shared, (hall, _) => {
    claim changes_only(@party_name, old hall, hall)

    hall.parties.at_to_edit(@party_name).take_outbox(@name)
  })
}
