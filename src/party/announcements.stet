// What the members are sent, and how it's handed to their connections.
part of party

// Tells everyone what happened, and then how things stand. A show that's over is put away.
fn Party.announce(edit self, news: Str) {
  claim @guests == old @guests and @outboxes.keys() == (old @outboxes).keys()
  claim @has_announced(old @outboxes, old @playing, news)

  finale = @playing?.ending().map(ending => screen.finale(ending))
  if finale is not none {
    @playing = none
    @codes.retain((name, _) => @outboxes.has(name))
  }

  for name, edit outbox in @outboxes {
    invariant every other, before in old @outboxes {
      told = if finale is some(text) { before.plus(news).plus(text) } else { before.plus(news) }
      @outboxes[other]
        == if _rest.has(other) { before } else { told.plus(status(@playing, @guests.size, other)) }
    }

    outbox.add(news)
    if finale is some(text) { outbox.add(text) }
    outbox.add(status(@playing, @guests.size, name))
  }
}

// Whether the game now stands as `playing`, and each member has been sent the news, their own view
// of that game, and nothing else. If that game is over, it's put away, and they get its finale.
spec fn Party.has_announced(self, before: Map<Name, Outbox>, playing: Game?, news: Str) -> Bool {
  opaque
  if playing is some(current) and current.ending() is some(ending) {
    return @playing is none and every name, outbox in @outboxes {
      outbox == (before.get(name) else Outbox())
        .plus(news)
        .plus(screen.finale(ending))
        .plus(screen.lobby(@guests.size))
    }
  }

  identical(@playing, playing) and every name, outbox in @outboxes {
    outbox == (before.get(name) else Outbox()).plus(news).plus(status(playing, @guests.size, name))
  }
}

// Plays any computers that the turn has reached, and returns the news followed by their slides. It
// takes just the game, since a Party's claims don't hold while it's waiting for a computer.
fn play_on(edit current: Game, news: Str, now: MonotonicTime) -> Text {
  spec played = (old current).with_computers(now)
  claim identical(current, played.game) and result == screen.followed_by(news, played.reply)

  screen.followed_by(news, current.play_computers(now))
}

// `has_announced`, for news that passed the turn on. Any computers have played, and their slides
// follow it.
spec fn Party.has_played_on(
  self,
  before: Map<Name, Outbox>,
  passed: Game,
  news: Str,
  now: MonotonicTime,
) -> Bool {
  played = passed.with_computers(now)
  @has_announced(before, played.game, screen.followed_by(news, played.reply))
}

fn Party.send_status(edit self, name: Name) {
  text = status(@playing, @guests.size, name)
  @outboxes[name].add(text)
}

fn status(playing: Game?, guests: Size, name: Name) -> Text {
  match playing {
    some(current) => screen.board(current.view(seat_of(current, name)))
    none => screen.lobby(guests)
  }
}

// Whenever a member gets a board, it's the turn of a person who is here.
pub proof fn nobody_waits_for_a_computer(party: Party, name: Name) {
  require party.outboxes.has(name) and not is_over(party.playing)
  claim if party.playing is some(current) {
    view = current.view(seat_of(current, name))
    view.rows[view.turn].kind is :person and not view.rows[view.turn].is_away
  }
}

pub fn Party.has_output(self, name: Name) -> Bool { not @outboxes[name].is_empty() }

pub fn Party.take_outbox(edit self, name: Name) -> Outbox {
  claim result == (old @outboxes)[name] and @outboxes[name] == Outbox()
  claim identical(@playing, old @playing) and @outboxes.keys() == (old @outboxes).keys()
  claim every other, outbox in @outboxes { other == name or outbox == (old @outboxes)[other] }

  replace(edit @outboxes[name], Outbox())
}
