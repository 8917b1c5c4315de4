// How people come and go, and how computers are invited and dismissed.
part of party

// How long a seat stays taken, however soon its guest goes. Each arrival and departure sends
// everyone a board, so without this a visitor could flood the others until they were cut off.
pub const min_stay = 1s

// Returns the code to tell a guest who arrives or comes back, or none if they take over their seat.
pub fn Party.join(edit self, name: Name, given: Text?, fresh: Code) -> Code? {
  spec has_code = (old @codes).get(name) is some(code) and given == code
  spec is_occupied = any guest in old @guests { guest.name == name }
  claim succeeds
    == if is_occupied {
      has_code
    } else if old @playing is some(current) {
      has_code and current.find_kept_seat(name) is not none
    } else {
      (old @guests).size < 5
    }

  claim if fails { identical(self, old self) }

  // Taking over a seat changes nothing but that guest's outbox, which begins again.
  claim if succeeds and is_occupied {
    identical(@playing, old @playing)
      and @guests == old @guests
      and @outboxes.keys() == (old @outboxes).keys()
      and every other, outbox in old @outboxes {
        @outboxes[other]
          == if other == name {
            Outbox().plus(status(@playing, @guests.size, name))
          } else {
            outbox
          }
      }
  }

  // Nobody is told a code unless it's their own, and either new or the one that they gave.
  claim if succeeds {
    result == if is_occupied { none } else { @codes.get(name) }
  }

  claim if succeeds { has_code or @codes[name] == fresh }

  claim if succeeds and not is_occupied {
    @guests == old @guests + [Guest { name }]
      and @outboxes.keys() == (old @outboxes).keys() + [name]
  }

  claim if succeeds and not is_occupied {
    playing = if old @playing is some(current) {
      some(current.with_return(seat_of(current, name)))
    } else {
      none
    }

    @has_announced(old @outboxes, playing, screen.arrival(name, @guests))
  }

  has_given_code = @is_code_of(name, given)
  if @has_guest(name) {
    if not has_given_code { fail Refusal.name_taken }
    @outboxes[name] = Outbox()
    @send_status(name)
    return none
  }

  // There's always room for a guest who has a seat.
  proof if @playing is some(current) {
    current.has_room_for(@guests.map(guest => guest.name), name)
  }

  if @guests.size >= max_guests { fail Refusal.full }
  if edit @playing is some(current) {
    seat = current.find_kept_seat(name) else fail Refusal.show_is_on
    if not has_given_code { fail Refusal.needs_code }
    current.come_back(seat)
  } else {
    @codes[name] = fresh
  }

  @guests.push(Guest { name })
  @outboxes[name] = Outbox()
  @announce(screen.arrival(name, @guests))
  @codes[name]
}

fn Party.is_code_of(self, name: Name, given: Text?) -> Bool {
  @codes.get(name) is some(code) and given == code
}

pub fn Party.leave(edit self, name: Name, now: MonotonicTime) {
  require @outboxes.has(name)  // A computer never leaves.
  claim @guests == (old @guests).filter(guest => guest.name != name)
  claim @outboxes.keys() == (old @outboxes).keys().filter(other => other != name)
  claim if old @playing is some(current) {
    left = current.without(seat_of(current, name), now)
    reveals_nothing(current, left)
      and @has_played_on(old @outboxes, left, screen.departure(name, @guests), now)
  } else {
    @has_announced(old @outboxes, none, screen.departure(name, @guests))
  }

  remove_person(edit @guests, edit @outboxes, name)
  var news = screen.departure(name, @guests)
  if edit @playing is some(current) {
    current.leave(seat_of(current, name), now)
    news = play_on(edit current, news, now)
  } else {
    @codes.retain((other, _) => other != name)
  }

  @announce(news)
}

// Like `play_on`, this takes just its fields, since it's called partway through a change.
fn remove_person(edit guests: List<Guest>, edit outboxes: Map<Name, Outbox>, name: Str) {
  claim guests == (old guests).filter(guest => guest.name != name)
  claim if game.are_different((old guests).map(guest => guest.name)) {
    game.are_different(guests.map(guest => guest.name))
  }

  claim outboxes.keys() == (old outboxes).keys().filter(other => other != name)
  claim every other: Name {
    outboxes.get(other) == if other == name { none } else { (old outboxes).get(other) }
  }

  proof keys_without(outboxes.entry_list(), name)
  guests.retain(guest => guest.name != name)
  outboxes.retain((other, _) => other != name)
}

proof fn keys_without(entries: [MapEntry<Name, Outbox>], name: Str) {
  claim entries.filter(entry => entry.key != name).map(entry => entry.key)
    == entries.map(entry => entry.key).filter(key => key != name)

  if entries.size > 0 { keys_without(entries[..entries.size - 1], name) }
}

fn Party.invite(edit self, name: Name, invited: Name, now: MonotonicTime) {
  claim succeeds
    == (old @playing is none
      and (old @guests).size < 5
      and every guest in old @guests { guest.name != invited })
  claim if succeeds {
    @guests == old @guests + [Guest { name: invited, kind: :computer(now) }]
      and @has_announced(old @outboxes, none, screen.invitation(name, invited, @guests))
  }

  if @playing is not none { fail Refusal.show_is_on }
  if @has_guest(invited) { fail Refusal.name_taken }
  if @guests.size >= max_guests { fail Refusal.full }
  @guests.push(Guest { name: invited, kind: :computer(now) })
  @announce(screen.invitation(name, invited, @guests))
}

fn Party.dismiss(edit self, name: Name, dismissed: Str, now: MonotonicTime) {
  claim succeeds
    == (old @playing is none and any guest in old @guests {
      guest.name == dismissed and guest.kind is :computer(invited) and now - invited >= 1s
    })

  claim if succeeds {
    @guests == (old @guests).filter(guest => guest.name != dismissed)
      and @has_announced(old @outboxes, none, screen.dismissal(name, dismissed, @guests))
  }

  if @playing is not none { fail Refusal.show_is_on }
  found = @guests.first_where(guest => guest.name == dismissed) else fail Refusal.no_computer
  :computer(invited) = found.kind else fail Refusal.no_computer
  if now - invited < min_stay { fail Refusal.just_invited(found.name, min_stay.seconds()) }
  @guests.retain(guest => guest.name != dismissed)
  @announce(screen.dismissal(name, dismissed, @guests))
}

fn Party.has_guest(self, name: Name) -> Bool { @guests.any(guest => guest.name == name) }
