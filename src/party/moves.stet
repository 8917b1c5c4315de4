// What a member can ask of their party. Inviting and dismissing are in seating.stet.
part of party

// A guest whom someone else's move has put out of the party, and all that they have yet to be sent.
pub data Parting { name: Name, outbox: Outbox }

// `seed` decides the deal, if the move starts a show. Each move's own rules are on its method, and
// `apply` claims that this calls the right one.
pub fn Party.act(
  edit self,
  name: Name,
  move: Move,
  seed: u64,
  now: MonotonicTime,
) -> ignorable Parting? {
  claim if move is :hint(_) | :ask(_) | :skip | :release(_) and old @playing is none { fails }
  claim if fails { identical(self, old self) }
  claim move is :release(_) or @outboxes.keys() == (old @outboxes).keys()
  claim move is :invite(_) | :dismiss(_) | :release(_) or @guests == old @guests
  claim if succeeds {
    if move is :release(released) {
      (old self).is_parting(released, result)
    } else {
      result is none
    }
  }

  // A skip may pass the turn to a computer, and then only its slides tell a secret.
  claim move is :show(_) | :hint(_) | :ask(_) | :release(_) | :skip
    or reveals_nothing(old @playing, @playing)

  match move {
    :start(level) => @start(name, level, seed, now)
    :show(picture) => @show(name, picture, now)
    :hint(first) => @hint(name, first)
    :ask(asked) => @ask(asked)
    :skip => @skip(name, now)
    :release(released) => return @release(name, released, now)
    :invite(invited) => @invite(name, invited, now)
    :dismiss(dismissed) => @dismiss(name, dismissed, now)
    :look => @look(name)
  }

  none
}

fn Party.start(edit self, name: Name, level: Level, seed: u64, now: MonotonicTime) {
  claim succeeds == (old @playing is none and (old @guests).size >= 2)
  claim if succeeds {
    @has_announced(
      old @outboxes,
      game.begin(@guests, level, seed, now),
      screen.opening(name, level),
    )
  }

  if @playing is not none { fail Refusal.show_is_on }
  if @guests.size < min_guests { fail Refusal.alone }
  @playing = game.begin(@guests, level, seed, now)
  @announce(screen.opening(name, level))
}

fn Party.show(edit self, name: Name, picture: Picture, now: MonotonicTime) {
  claim succeeds == (old @playing is some(current) and current.awaits_slide_from(name))

  // The game is given the move as it was asked for, from the guest's own seat.
  claim if old @playing is some(current) {
    played = current.with_slide(seat_of(current, name), picture, now)
    succeeds == (played.refusal is none)
      and if succeeds {
        @has_played_on(old @outboxes, played.game, screen.slide(name, picture, played.reply), now)
      }
  }

  edit current = @playing else fail Refusal.no_show
  served = current.show(seat_of(current, name), picture, now)
  @announce(play_on(edit current, screen.slide(name, picture, served), now))
}

fn Party.hint(edit self, name: Name, first: Picture?) {
  claim if old @playing is some(current) {
    played = current.with_hint(seat_of(current, name), first)
    succeeds == (played.refusal is none)
      and if succeeds {
        @has_announced(old @outboxes, played.game, screen.hint(name, played.reply))
      }
  }

  edit current = @playing else fail Refusal.no_show
  memories = current.hint(seat_of(current, name), first)
  @announce(screen.hint(name, memories))
}

fn Party.ask(edit self, asked: Str) {
  // Asking a computer is its own plain hint. Nobody can ask for a person's.
  claim if old @playing is some(current) {
    if current.is_computer(asked) and current.find_guest(asked) is some(seat) {
      played = current.with_hint(seat, none)
      succeeds == (played.refusal is none)
        and if succeeds {
          @has_announced(
            old @outboxes,
            played.game,
            screen.hint(current.name_of(seat), played.reply),
          )
        }
    } else {
      fails :no_computer
    }
  }

  current = @playing else fail Refusal.no_show
  seat = current.find_computer(asked) else fail Refusal.no_computer
  @hint(current.name_of(seat), none)
}

fn Party.skip(edit self, name: Name, now: MonotonicTime) {
  claim if old @playing is some(current) {
    played = current.with_skip(seat_of(current, name), now)
    succeeds == (played.refusal is none)
      and if succeeds {
        reveals_nothing(current, played.game)
          and @has_played_on(
            old @outboxes,
            played.game,
            screen.skip(name, current.whose_turn()),
            now,
          )
      }
  }

  edit current = @playing else fail Refusal.no_show
  skipped = current.whose_turn()
  current.skip(seat_of(current, name), now)
  @announce(play_on(edit current, screen.skip(name, skipped), now))
}

fn Party.release(edit self, name: Name, released: Str, now: MonotonicTime) -> Parting? {
  claim if old @playing is some(current) {
    played = current.with_release(seat_of(current, name), released, now)
    succeeds == (played.refusal is none)
      and if succeeds {
        @has_played_on(old @outboxes, played.game, screen.release(name, released), now)
      }
  }

  // Nobody else is put out of the party.
  claim if succeeds {
    @guests == (old @guests).filter(guest => guest.name != released)
      and every other: Name {
        @outboxes.has(other) == ((old @outboxes).has(other) and other != released)
      }
      and (old self).is_parting(released, result)
  }

  edit current = @playing else fail Refusal.no_show
  current.release(seat_of(current, name), released, now)
  parting = @outboxes.get(released)
    .map(unsent => Parting { name: released, outbox: unsent.ending_with(:released) })
  remove_person(edit @guests, edit @outboxes, released)
  @announce(play_on(edit current, screen.release(name, released), now))
  parting
}

// Whether this is just the guest's own news and the goodbye, or none if they aren't here.
spec fn Party.is_parting(self, released: Str, parting: Parting?) -> Bool {
  match parting {
    some(Parting { name, outbox }) => name == released
      and @outboxes.get(name) is some(unsent)
      and outbox == unsent.ending_with(:released)
    none => every other, _ in @outboxes { other != released }
  }
}

fn Party.look(edit self, name: Name) {
  // Looking changes nothing for anyone else, and sends the guest just their board or the lobby.
  claim identical(@playing, old @playing) and every other, outbox in old @outboxes {
    if other != name {
      @outboxes[other] == outbox
    } else if @playing is some(current) {
      @outboxes[name] == outbox.plus(screen.board(current.view(seat_of(current, name))))
    } else {
      @outboxes[name] == outbox.plus(screen.guest_list(@guests)).plus(screen.lobby(@guests.size))
    }
  }

  if @playing is none { @outboxes[name].add(screen.guest_list(@guests)) }
  @send_status(name)
}
