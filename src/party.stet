// One party: who is in it, the show that they're playing, and what each of them has yet to be sent.
part privacy/party

import ./command { Move, Name }
import ./deal { Level, max_guests, min_guests }
import ./game { Game, Guest }
import ./outbox { Outbox }
import ./screen
import ./seat_code { Code }
import ./story { Picture }

// How long a seat stays taken, however soon its guest goes. Each arrival and departure sends
// everyone a board, so without this a visitor could flood the others until they were cut off.
pub const min_stay = 1s

// A guest whom someone else's move has put out of the party, and all that they have yet to be sent.
pub data Parting { name: Name, outbox: Outbox }

// The guests are in the order that they arrived or were invited. During a show, each has a seat in
// it.
pub type Party {
  guests: List<Guest> = [],
  outboxes: Map<Name, Outbox> = Map(),
  codes: Map<Name, Code> = Map(),
  playing: Game? = none,
}
  claim @guests.size <= 5 and game.are_different(@guests.map(guest => guest.name))

  // Each person has an outbox, and no computer does.
  claim every name: Name { @outboxes.has(name) == @guests.has(Guest { name }) }

  // A code lasts, and stays the same, just while its guest is in the party or has a seat in its
  // show. A computer has none.
  claim every name: Name {
    @codes.has(name)
      == (@outboxes.has(name)
        or (@playing is some(current)
          and current.find_guest(name) is not none
          and not current.is_computer(name)))
  }

  claim every method {
    every name, code in old @codes { not @codes.has(name) or @codes[name] == code }
  }

  // The game never waits for someone who has no connection, or treats a member as having left.
  claim if @playing is some(current) {
    every name: Name { @outboxes.has(name) == current.is_here(name) }
  }

  // A show has just the party's computers, and is never left waiting for one.
  claim if @playing is some(current) {
    not current.awaits_computer()
      and every name: Name { has_computer(@guests, name) == current.is_computer(name) }
  }

  // Nor is it kept once it's over, when the turn may have stopped at a computer.
  claim every pub method { is_over(old @playing) or not is_over(@playing) }

  // However a show begins, the people can win it.
  claim every pub method {
    if old @playing is none and @playing is some(current) { current.is_winnable() }
  }

  // The proof of secrecy covers these three, so any other method may only empty an outbox. To add
  // one to the list, give it a case in `Event`.
  claim every pub method except [join, leave, act] {
    identical(self, Party { ..old self, outboxes: @outboxes })
      and @outboxes.keys() == (old @outboxes).keys()
      and every name, outbox in @outboxes { outbox == (old @outboxes)[name] or outbox == Outbox() }
  }

  // Only five moves tell a secret, and `act` and `apply` just pass them on. Leaving may pass the
  // turn to a computer, and `leave` says that only its slides tell any.
  claim every method except [show, hint, ask, skip, release, act, apply, leave] {
    keeps_secrets(old @playing, @playing)
  }

spec fn has_computer(guests: [Guest], name: Str) -> Bool {
  any guest in guests { guest.name == name and guest.kind is :computer(_) }
}

spec fn keeps_secrets(before: Game?, after: Game?) -> Bool {
  if before is some(was) and after is some(current) { game.keeps_secrets(was, current) }
}

pub type Refusal =
  | name_taken
  | needs_code
  | full
  | show_is_on
  | no_show
  | alone
  | no_computer
  | just_invited(Name, seconds: Int)

pub Refusal is Shown {
  fn text(self) -> Text {
    match self {
      :name_taken => "Someone in that party already has that name."
      :needs_code => "That seat needs its code."
      :full => "That party is full."
      :show_is_on => "That party is in the middle of a show."
      :no_show => "No show is on. Type start when everyone is here."
      :alone => "You need at least one more guest to share pictures with."
      :no_computer => "No computer guest has that name."
      :just_invited(name, seconds) => "Give {name} {seconds.with_noun("more second")}."
    }
  }
}

pub fn Party.new() -> Party { Party {} }

pub fn Party.is_empty(self) -> Bool { @outboxes.is_empty() }

fn Party.has_guest(self, name: Name) -> Bool { @guests.any(guest => guest.name == name) }

fn Party.is_code_of(self, name: Name, given: Text?) -> Bool {
  @codes.get(name) is some(code) and given == code
}

// Returns the code to tell a guest who arrives or comes back, or none if they take over their seat.
pub fn Party.join(edit self, name: Name, given: Text?, fresh: Code) -> Code? {
  spec has_code = (old @codes).get(name) is some(code) and given == code
  spec is_occupied = any guest in old @guests { guest.name == name }
  claim succeeds
    == if is_occupied {
      has_code
    } else if old @playing is some(current) {
      has_code and current.find_kept_seat(name) is not none
    } else {
      (old @guests).size < 5
    }

  claim if fails { identical(self, old self) }

  // Taking over a seat changes nothing but that guest's outbox, which begins again.
  claim if succeeds and is_occupied {
    identical(@playing, old @playing)
      and @guests == old @guests
      and @outboxes.keys() == (old @outboxes).keys()
      and every other, outbox in old @outboxes {
        @outboxes[other]
          == if other == name {
            Outbox().plus(status(@playing, @guests.size, name))
          } else {
            outbox
          }
      }
  }

  // Nobody is told a code unless it's their own, and either new or the one that they gave.
  claim if succeeds {
    result == if is_occupied { none } else { @codes.get(name) }
  }

  claim if succeeds { has_code or @codes[name] == fresh }

  claim if succeeds and not is_occupied {
    @guests == old @guests + [Guest { name }]
      and @outboxes.keys() == (old @outboxes).keys() + [name]
  }

  claim if succeeds and not is_occupied {
    playing = if old @playing is some(current) {
      some(current.with_return(seat_of(current, name)))
    } else {
      none
    }

    @has_announced(old @outboxes, playing, screen.arrival(name, @guests))
  }

  has_given_code = @is_code_of(name, given)
  if @has_guest(name) {
    if not has_given_code { fail Refusal.name_taken }
    @outboxes[name] = Outbox()
    @send_status(name)
    return none
  }

  // There's always room for a guest who has a seat.
  proof if @playing is some(current) {
    current.has_room_for(@guests.map(guest => guest.name), name)
  }

  if @guests.size >= max_guests { fail Refusal.full }
  if edit @playing is some(current) {
    seat = current.find_kept_seat(name) else fail Refusal.show_is_on
    if not has_given_code { fail Refusal.needs_code }
    current.come_back(seat)
  } else {
    @codes[name] = fresh
  }

  @guests.push(Guest { name })
  @outboxes[name] = Outbox()
  @announce(screen.arrival(name, @guests))
  @codes[name]
}

pub fn Party.leave(edit self, name: Name, now: MonotonicTime) {
  require @outboxes.has(name)  // A computer never leaves.
  claim @guests == (old @guests).filter(guest => guest.name != name)
  claim @outboxes.keys() == (old @outboxes).keys().filter(other => other != name)
  claim if old @playing is some(current) {
    left = current.without(seat_of(current, name), now)
    keeps_secrets(current, left)
      and @has_played_on(old @outboxes, left, screen.departure(name, @guests), now)
  } else {
    @has_announced(old @outboxes, none, screen.departure(name, @guests))
  }

  @guests.retain(guest => guest.name != name)
  @outboxes.retain((other, _) => other != name)
  news = screen.departure(name, @guests)
  if edit @playing is some(current) {
    current.leave(seat_of(current, name), now)
    @announce(play_on(edit current, news, now))
  } else {
    @codes.retain((other, _) => other != name)
    @announce(news)
  }
}

// `seed` decides the deal, if the move starts a show. Each move's own rules are on its method, and
// `apply` claims that this calls the right one.
pub fn Party.act(
  edit self,
  name: Name,
  move: Move,
  seed: u64,
  now: MonotonicTime,
) -> ignorable Parting? {
  claim if move is :hint(_) | :ask(_) | :skip | :release(_) and old @playing is none { fails }
  claim if fails { identical(self, old self) }
  claim move is :release(_) or @outboxes.keys() == (old @outboxes).keys()
  claim move is :invite(_) | :dismiss(_) | :release(_) or @guests == old @guests
  claim if succeeds {
    if move is :release(released) {
      (old self).is_parting(released, result)
    } else {
      result is none
    }
  }

  // A skip may pass the turn to a computer, and then only its slides tell a secret.
  claim move is :show(_) | :hint(_) | :ask(_) | :release(_) | :skip
    or keeps_secrets(old @playing, @playing)

  match move {
    :start(level) => @start(name, level, seed, now)
    :show(picture) => @show(name, picture, now)
    :hint(first) => @hint(name, first)
    :ask(asked) => @ask(asked)
    :skip => @skip(name, now)
    :release(released) => return @release(name, released, now)
    :invite(invited) => @invite(name, invited, now)
    :dismiss(dismissed) => @dismiss(name, dismissed, now)
    :look => @look(name)
  }

  none
}

fn Party.start(edit self, name: Name, level: Level, seed: u64, now: MonotonicTime) {
  claim succeeds == (old @playing is none and (old @guests).size >= 2)
  claim if succeeds {
    @has_announced(
      old @outboxes,
      game.begin(@guests, level, seed, now),
      screen.opening(name, level),
    )
  }

  if @playing is not none { fail Refusal.show_is_on }
  if @guests.size < min_guests { fail Refusal.alone }
  @playing = game.begin(@guests, level, seed, now)
  @announce(screen.opening(name, level))
}

fn Party.show(edit self, name: Name, picture: Picture, now: MonotonicTime) {
  claim succeeds == (old @playing is some(current) and current.awaits_slide_from(name))

  // The game is given the move as it was asked for, from the guest's own seat.
  claim if old @playing is some(current) {
    played = current.with_slide(seat_of(current, name), picture, now)
    succeeds == (played.refusal is none)
      and if succeeds {
        @has_played_on(old @outboxes, played.game, screen.slide(name, picture, played.reply), now)
      }
  }

  edit current = @playing else fail Refusal.no_show
  served = current.show(seat_of(current, name), picture, now)
  @announce(play_on(edit current, screen.slide(name, picture, served), now))
}

fn Party.hint(edit self, name: Name, first: Picture?) {
  claim if old @playing is some(current) {
    played = current.with_hint(seat_of(current, name), first)
    succeeds == (played.refusal is none)
      and if succeeds {
        @has_announced(old @outboxes, played.game, screen.hint(name, played.reply))
      }
  }

  edit current = @playing else fail Refusal.no_show
  memories = current.hint(seat_of(current, name), first)
  @announce(screen.hint(name, memories))
}

fn Party.ask(edit self, asked: Str) {
  // Asking a computer is its own plain hint. Nobody can ask for a person's.
  claim if old @playing is some(current) {
    if current.is_computer(asked) and current.find_guest(asked) is some(seat) {
      played = current.with_hint(seat, none)
      succeeds == (played.refusal is none)
        and if succeeds {
          @has_announced(
            old @outboxes,
            played.game,
            screen.hint(current.name_of(seat), played.reply),
          )
        }
    } else {
      fails
    }
  }

  current = @playing else fail Refusal.no_show
  seat = current.find_computer(asked) else fail Refusal.no_computer
  @hint(current.name_of(seat), none)
}

fn Party.skip(edit self, name: Name, now: MonotonicTime) {
  claim if old @playing is some(current) {
    played = current.with_skip(seat_of(current, name), now)
    succeeds == (played.refusal is none)
      and if succeeds {
        keeps_secrets(current, played.game)
          and @has_played_on(
            old @outboxes,
            played.game,
            screen.skip(name, current.whose_turn()),
            now,
          )
      }
  }

  edit current = @playing else fail Refusal.no_show
  skipped = current.whose_turn()
  current.skip(seat_of(current, name), now)
  @announce(play_on(edit current, screen.skip(name, skipped), now))
}

fn Party.release(edit self, name: Name, released: Str, now: MonotonicTime) -> Parting? {
  claim if old @playing is some(current) {
    played = current.with_release(seat_of(current, name), released, now)
    succeeds == (played.refusal is none)
      and if succeeds {
        @has_played_on(old @outboxes, played.game, screen.release(name, released), now)
      }
  }

  // Nobody else is put out of the party.
  claim if succeeds {
    @guests == (old @guests).filter(guest => guest.name != released)
      and every other: Name {
        @outboxes.has(other) == ((old @outboxes).has(other) and other != released)
      }
      and (old self).is_parting(released, result)
  }

  edit current = @playing else fail Refusal.no_show
  current.release(seat_of(current, name), released, now)
  parting = @outboxes.get(released)
    .map(unsent => Parting { name: released, outbox: unsent.ending_with(:released) })
  @guests.retain(guest => guest.name != released)
  @outboxes.retain((other, _) => other != released)
  @announce(play_on(edit current, screen.release(name, released), now))
  parting
}

// Whether this is just the guest's own news and the goodbye, or none if they aren't here.
spec fn Party.is_parting(self, released: Str, parting: Parting?) -> Bool {
  match parting {
    some(Parting { name, outbox }) => name == released
      and @outboxes.get(name) is some(unsent)
      and outbox == unsent.ending_with(:released)
    none => every other, _ in @outboxes { other != released }
  }
}

fn Party.invite(edit self, name: Name, invited: Name, now: MonotonicTime) {
  claim succeeds
    == (old @playing is none
      and (old @guests).size < 5
      and every guest in old @guests { guest.name != invited })
  claim if succeeds {
    @guests == old @guests + [Guest { name: invited, kind: :computer(now) }]
      and @has_announced(old @outboxes, none, screen.invitation(name, invited, @guests))
  }

  if @playing is not none { fail Refusal.show_is_on }
  if @has_guest(invited) { fail Refusal.name_taken }
  if @guests.size >= max_guests { fail Refusal.full }
  @guests.push(Guest { name: invited, kind: :computer(now) })
  @announce(screen.invitation(name, invited, @guests))
}

fn Party.dismiss(edit self, name: Name, dismissed: Str, now: MonotonicTime) {
  claim succeeds
    == (old @playing is none and any guest in old @guests {
      guest.name == dismissed and guest.kind is :computer(invited) and now - invited >= 1s
    })

  claim if succeeds {
    @guests == (old @guests).filter(guest => guest.name != dismissed)
      and @has_announced(old @outboxes, none, screen.dismissal(name, dismissed, @guests))
  }

  if @playing is not none { fail Refusal.show_is_on }
  found = @guests.first_where(guest => guest.name == dismissed) else fail Refusal.no_computer
  :computer(invited) = found.kind else fail Refusal.no_computer
  if now - invited < min_stay { fail Refusal.just_invited(found.name, min_stay.seconds()) }
  @guests.retain(guest => guest.name != dismissed)
  @announce(screen.dismissal(name, dismissed, @guests))
}

fn Party.look(edit self, name: Name) {
  // Looking changes nothing for anyone else, and sends the guest just their board or the lobby.
  claim identical(@playing, old @playing) and every other, outbox in old @outboxes {
    if other != name {
      @outboxes[other] == outbox
    } else if @playing is some(current) {
      @outboxes[name] == outbox.plus(screen.board(current.view(seat_of(current, name))))
    } else {
      @outboxes[name] == outbox.plus(screen.guest_list(@guests)).plus(screen.lobby(@guests.size))
    }
  }

  if @playing is none { @outboxes[name].add(screen.guest_list(@guests)) }
  @send_status(name)
}

fn seat_of(current: Game, name: Name) -> Size {
  current.find_guest(name) else panic("only a guest with a seat can be in the party during a show")
}

spec fn is_over(playing: Game?) -> Bool {
  playing is some(current) and current.ending() is not none
}

// Whether the game now stands as `playing`, and each member has been sent the news, their own view
// of that game, and nothing else. If that game is over, it's put away, and they get its finale.
spec fn Party.has_announced(self, before: Map<Name, Outbox>, playing: Game?, news: Str) -> Bool {
  if playing is some(current) and current.ending() is some(ending) {
    return @playing is none and every name, outbox in @outboxes {
      outbox == (before.get(name) else Outbox())
        .plus(news)
        .plus(screen.finale(ending))
        .plus(screen.lobby(@guests.size))
    }
  }

  identical(@playing, playing) and every name, outbox in @outboxes {
    outbox == (before.get(name) else Outbox()).plus(news).plus(status(playing, @guests.size, name))
  }
}

// The same, for news that passed the turn on. Any computers have played, and their slides follow
// it.
spec fn Party.has_played_on(
  self,
  before: Map<Name, Outbox>,
  passed: Game,
  news: Str,
  now: MonotonicTime,
) -> Bool {
  played = passed.with_computers(now)
  @has_announced(before, played.game, screen.followed_by(news, played.reply))
}

// Plays any computers that the turn has reached, and returns the news followed by their slides. It
// takes just the game, since a Party's claims don't hold while it's waiting for a computer.
fn play_on(edit current: Game, news: Str, now: MonotonicTime) -> Text {
  screen.followed_by(news, current.play_computers(now))
}

// Tells everyone what happened, and then how things stand. A show that's over is put away.
fn Party.announce(edit self, news: Str) {
  claim @guests == old @guests and @outboxes.keys() == (old @outboxes).keys()
  claim @has_announced(old @outboxes, old @playing, news)

  finale = @playing?.ending().map(ending => screen.finale(ending))
  if finale is not none {
    @playing = none
    @codes.retain((name, _) => @outboxes.has(name))
  }

  for name, edit outbox in @outboxes {
    outbox.add(news)
    if finale is some(text) { outbox.add(text) }
    outbox.add(status(@playing, @guests.size, name))
  }
}

fn Party.send_status(edit self, name: Name) {
  text = status(@playing, @guests.size, name)
  @outboxes[name].add(text)
}

fn status(playing: Game?, guests: Size, name: Name) -> Text {
  match playing {
    some(current) => screen.board(current.view(seat_of(current, name)))
    none => screen.lobby(guests)
  }
}

// Whenever a member gets a board, it's the turn of a person who is here.
pub proof fn nobody_waits_for_a_computer(party: Party, name: Name) {
  require party.outboxes.has(name) and not is_over(party.playing)
  claim if party.playing is some(current) {
    view = current.view(seat_of(current, name))
    view.rows[view.turn].is_here and not view.rows[view.turn].is_computer
  }
}

pub fn Party.has_output(self, name: Name) -> Bool { not @outboxes[name].is_empty() }

pub fn Party.take_outbox(edit self, name: Name) -> Outbox {
  claim result == (old @outboxes)[name] and @outboxes[name] == Outbox()
  claim identical(@playing, old @playing) and @outboxes.keys() == (old @outboxes).keys()
  claim every other, outbox in @outboxes { other == name or outbox == (old @outboxes)[other] }

  replace(edit @outboxes[name], Outbox())
}
