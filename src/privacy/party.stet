// Proves that nothing a guest is sent depends on the other guests' secrets. Nothing calls this
// code. Each proof does one thing to two parties that differ only in those secrets, and compares
// the text.
part of party

// Every way to change a party, apart from taking an outbox. A claim on Party rules out any other.
pub type Event = arrive | depart | act(Move)

// What else goes into an event. It may differ between the two parties, so nobody learns it.
pub data Unseen { seed: u64, given_code: Text?, fresh_code: Code }

// Of a code that someone gives, only whether it's right may make a difference.
spec fn open_alike(a: Party, b: Party, name: Name, unseen: (Unseen, Unseen)) -> Bool {
  a.is_code_of(name, unseen.0.given_code) == b.is_code_of(name, unseen.1.given_code)
}

spec fn games_look_alike(a: Game?, b: Game?, viewer: Name) -> Bool {
  match (a, b) {
    (some(ours), some(theirs)) => game.look_alike(ours, theirs, viewer)
    (none, none) => true
    else => false
  }
}

// The others' outboxes may differ, since they hold their owners' secrets, and so may all the codes.
spec fn look_alike(a: Party, b: Party, viewer: Name) -> Bool {
  a.guests == b.guests
    and a.outboxes.get(viewer) == b.outboxes.get(viewer)
    and games_look_alike(a.playing, b.playing, viewer)
}

// Whether a guest is refused, and in what words, doesn't depend on the others' secrets. Only the
// guest who asked is sent a refusal.
pub fn refusals_keep_secrets(
  edit a: Party,
  edit b: Party,
  viewer: Name,
  event: Event,
  now: MonotonicTime,
  unseen: (Unseen, Unseen),
) -> Bool fails nothing {
  proved require look_alike(a, b, viewer) and open_alike(a, b, viewer, unseen)
  claim result

  outcomes = compare_outcomes(a, b, viewer, viewer, event, now, unseen)
  objections =
    compare_objections(a, b, viewer, viewer, event, now, a.is_code_of(viewer, unseen.0.given_code))
  spec expected = objections.0 else outcomes.0.refusal.map(refusal => "{refusal}")

  // Taking one party at a time keeps the proof quick.
  prove expected == (objections.1 else outcomes.1.refusal.map(refusal => "{refusal}"))
  ours = a.apply(viewer, event, now, unseen.0)
  prove ours == expected
  theirs = b.apply(viewer, event, now, unseen.1)
  prove theirs == expected
  ours == theirs
}

// Whoever does whatever, the viewer is sent the same text in both parties, unless it ends the show
// or what it rightly reveals is different. The parties then still look alike, so the same goes for
// the next event, and for a whole show.
pub fn announcements_keep_secrets(
  edit a: Party,
  edit b: Party,
  viewer: Name,
  name: Name,
  event: Event,
  now: MonotonicTime,
  unseen: (Unseen, Unseen),
) -> ProofOnly<Bool> fails nothing {
  proved require look_alike(a, b, viewer) and open_alike(a, b, name, unseen)
  claim result

  moved = compare_outcomes(a, b, viewer, name, event, now, unseen)

  // This is called for its claim, which shows that both parties object to the event or neither
  // does.
  _ = compare_objections(a, b, viewer, name, event, now, a.is_code_of(name, unseen.0.given_code))
  (ours, theirs) = compare_computers(moved.0, moved.1, viewer, event, now)
  spec reveals_the_same = games_look_alike(moved.0.playing, moved.1.playing, viewer)
    and games_look_alike(ours.playing, theirs.playing, viewer)
    and not is_over(ours.playing)
  spec before_a = a
  spec before_b = b
  proof status_agrees(ours.playing, theirs.playing, viewer)
  refusals = (a.apply(name, event, now, unseen.0), b.apply(name, event, now, unseen.1))
  prove if reveals_the_same { (refusals.0 is none) == (refusals.1 is none) }
  proof if reveals_the_same and refusals.0 is none and before_a.is_announced(name, event) {
    announcements_agree(a, b, before_a.outboxes, before_b.outboxes, ours, theirs, viewer)
  }

  proof if reveals_the_same and refusals.0 is none and not before_a.is_announced(name, event) {
    replies_agree(a, b, before_a, before_b, viewer, name, event)
  }

  // Taking a refusal by itself keeps the proof quick.
  prove if refusals.0 is not none and refusals.1 is not none { look_alike(a, b, viewer) }
  proof_only(if reveals_the_same { look_alike(a, b, viewer) })
}

// What an event should lead to. This asks the game itself, whose claims say what each event may
// tell or turn face up, so a party that revealed more would not be let off.
data Outcome { guests: List<Guest>, playing: Game?, news: Text = "", refusal: game.Refusal? = none }

fn Party.foresee(self, name: Name, event: Event, now: MonotonicTime, unseen: Unseen) -> Outcome {
  guests = @guests
  unchanged = Outcome { guests, playing: @playing }
  match event {
    :arrive => {
      if @has_guest(name) { return unchanged }
      after = guests + [Guest { name }]
      playing = if @playing is some(current) and current.find_guest(name) is some(seat) {
        some(current.with_return(seat))
      } else {
        @playing
      }

      Outcome { guests: after, playing, news: screen.arrival(name, after) }
    }
    :depart => {
      after = guests.filter(guest => guest.name != name)
      playing = if @playing is some(current) {
        some(current.without(seat_of(current, name), now))
      } else {
        none
      }

      Outcome { guests: after, playing, news: screen.departure(name, after) }
    }
    :act(:start(level)) => {
      if @playing is not none or guests.size < 2 { return unchanged }
      Outcome {
        guests,
        playing: game.begin(guests, level, unseen.seed, now),
        news: screen.opening(name, level),
      }
    }
    :act(:show(picture)) => {
      current = @playing else return unchanged
      played = current.with_slide(seat_of(current, name), picture, now)
      Outcome {
        guests,
        playing: played.game,
        news: screen.slide(name, picture, played.reply),
        refusal: played.refusal,
      }
    }
    :act(:hint(first)) => {
      current = @playing else return unchanged
      played = current.with_hint(seat_of(current, name), first)
      Outcome {
        guests,
        playing: played.game,
        news: screen.hint(name, played.reply),
        refusal: played.refusal,
      }
    }
    :act(:ask(asked)) => {
      current = @playing else return unchanged
      seat = current.find_computer(asked) else return unchanged
      played = current.with_hint(seat, none)
      Outcome {
        guests,
        playing: played.game,
        news: screen.hint(current.name_of(seat), played.reply),
        refusal: played.refusal,
      }
    }
    :act(:skip) => {
      current = @playing else return unchanged
      played = current.with_skip(seat_of(current, name), now)
      Outcome {
        guests,
        playing: played.game,
        news: screen.skip(name, current.whose_turn()),
        refusal: played.refusal,
      }
    }
    :act(:release(released)) => {
      current = @playing else return unchanged
      played = current.with_release(seat_of(current, name), released, now)
      Outcome {
        guests: guests.filter(guest => guest.name != released),
        playing: played.game,
        news: screen.release(name, released),
        refusal: played.refusal,
      }
    }
    :act(:invite(invited)) => {
      after = guests + [Guest { name: invited, kind: :computer(now) }]
      Outcome { guests: after, playing: @playing, news: screen.invitation(name, invited, after) }
    }
    :act(:dismiss(dismissed)) => {
      after = guests.filter(guest => guest.name != dismissed)
      Outcome { guests: after, playing: @playing, news: screen.dismissal(name, dismissed, after) }
    }
    :act(:look) => unchanged
  }
}

// The outcome once any computers have played, if the event is one that passes the turn on.
fn Outcome.played_on(self, event: Event, now: MonotonicTime) -> Outcome {
  if event is not :depart | :act(:show(_) | :skip | :release(_)) { return self }
  played = (@playing else return self).with_computers(now)
  Outcome { ..self, playing: played.game, news: screen.followed_by(@news, played.reply) }
}

// Looking and taking over a seat send something only to the guest who asked.
spec fn Party.is_announced(self, name: Name, event: Event) -> Bool {
  not (event is :act(:look) or (event is :arrive and @has_guest(name)))
}

// Whether that guest has been sent how things stand, and nothing else has changed.
spec fn Party.has_replied(self, before: Party, name: Name, event: Event) -> Bool {
  identical(@playing, before.playing)
    and @guests == before.guests
    and @outboxes.keys() == before.outboxes.keys()
    and every other, outbox in before.outboxes {
      if other != name {
        @outboxes.get(other) == outbox
      } else if event is :arrive {
        @outboxes.get(other) == Outbox().plus(status(@playing, @guests.size, name))
      } else if @playing is none {
        @outboxes.get(other)
          == outbox.plus(screen.guest_list(@guests)).plus(status(@playing, @guests.size, name))
      } else {
        @outboxes.get(other) == outbox.plus(status(@playing, @guests.size, name))
      }
    }
}

// What the party itself should say against an event, before the game is asked.
fn Party.objection(self, name: Name, event: Event, now: MonotonicTime, has_code: Bool) -> Text? {
  refusal: Refusal = match (event, @playing) {
    (:arrive, _) if @has_guest(name) => if has_code { return none } else { :name_taken }
    (:arrive, _) if @guests.size >= 5 => :full
    (:arrive, some(current)) if current.find_kept_seat(name) is none => :show_is_on
    (:arrive, some(_)) if not has_code => :needs_code
    (:act(:start(_) | :invite(_) | :dismiss(_)), some(_)) => :show_is_on
    (:act(:show(_) | :hint(_) | :ask(_) | :skip | :release(_)), none) => :no_show
    (:act(:start(_)), _) if @guests.size < 2 => :alone
    (:act(:invite(invited)), _) if @has_guest(invited) => :name_taken
    (:act(:invite(_)), _) if @guests.size >= 5 => :full
    (:act(:ask(asked)), some(current)) if current.find_computer(asked) is none => :no_computer
    (:act(:dismiss(dismissed)), _) => match @guests.first_where(guest => guest.name == dismissed) {
      some(Guest { name: found, kind: :computer(invited) }) => if now - invited < 1s {
        :just_invited(found, 1)
      } else {
        return none
      }
      else => :no_computer
    }
    else => return none
  }

  "{refusal}"
}

// Runs the real code, and returns the text of its refusal if there is one.
fn Party.apply(edit self, name: Name, event: Event, now: MonotonicTime, unseen: Unseen) -> Text? {
  claim if result is not none { identical(self, old self) }
  claim if (old self).foresee(name, event, now, unseen) returns outcome {
    has_code = (old self).is_code_of(name, unseen.given_code)
    result
      == ((old self).objection(name, event, now, has_code)
        else outcome.refusal.map(refusal => "{refusal}"))
  }

  claim if result is none
      and (old self).is_announced(name, event)
      and (old self).foresee(name, event, now, unseen) returns moved
      and moved.played_on(event, now) returns outcome {
    @guests == outcome.guests and @has_announced(old @outboxes, outcome.playing, outcome.news)
  }

  claim if result is none and not (old self).is_announced(name, event) {
    @has_replied(old self, name, event)
  }

  // Calling `act` with one kind of move at a time keeps the proof quick.
  seed = unseen.seed
  match event {
    :arrive => _ = @join(name, unseen.given_code, unseen.fresh_code) catch refusal {
      return "{refusal}"
    }
    :depart => @leave(name, now)
    :act(:start(level)) => return try_move(edit self, name, :start(level), seed, now)
    :act(:show(picture)) => return try_move(edit self, name, :show(picture), seed, now)
    :act(:hint(first)) => return try_move(edit self, name, :hint(first), seed, now)
    :act(:ask(asked)) => return try_move(edit self, name, :ask(asked), seed, now)
    :act(:skip) => return try_move(edit self, name, :skip, seed, now)
    :act(:release(released)) => return try_move(edit self, name, :release(released), seed, now)
    :act(:invite(invited)) => return try_move(edit self, name, :invite(invited), seed, now)
    :act(:dismiss(dismissed)) => return try_move(edit self, name, :dismiss(dismissed), seed, now)
    :act(:look) => return try_move(edit self, name, :look, seed, now)
  }

  none
}

fn try_move(edit party: Party, name: Name, move: Move, seed: u64, now: MonotonicTime) -> Text? {
  party.act(name, move, seed, now) catch refusal { return "{refusal}" }
  none
}

fn compare_outcomes(
  a: Party,
  b: Party,
  viewer: Name,
  name: Name,
  event: Event,
  now: MonotonicTime,
  unseen: (Unseen, Unseen),
) -> (Outcome, Outcome) {
  proved require look_alike(a, b, viewer)
  claim identical(
    result,
    (a.foresee(name, event, now, unseen.0), b.foresee(name, event, now, unseen.1)),
  )
  claim if name == viewer { result.0.refusal == result.1.refusal }
  claim if games_look_alike(result.0.playing, result.1.playing, viewer) {
    result.0.guests == result.1.guests
      and result.0.news == result.1.news
      and (result.0.refusal is none) == (result.1.refusal is none)
  }

  outcomes = (a.foresee(name, event, now, unseen.0), b.foresee(name, event, now, unseen.1))
  proof if a.playing is some(ours)
      and b.playing is some(theirs)
      and ours.find_guest(name) is some(seat) {
    if event is :act(:show(picture)) {
      game.slide_keeps_secrets(ours, theirs, viewer, seat, picture, now)
    }

    if event is :act(:hint(first)) { game.hint_keeps_secrets(ours, theirs, viewer, seat, first) }
  }

  proof if a.playing is some(ours)
      and b.playing is some(theirs)
      and event is :act(:ask(asked))
      and ours.find_computer(asked) is some(seat) {
    game.hint_keeps_secrets(ours, theirs, viewer, seat, none)
  }

  outcomes
}

fn compare_objections(
  a: Party,
  b: Party,
  viewer: Name,
  name: Name,
  event: Event,
  now: MonotonicTime,
  has_code: Bool,
) -> (Text?, Text?) {
  proved require look_alike(a, b, viewer)
  claim result.0 == result.1

  (a.objection(name, event, now, has_code), b.objection(name, event, now, has_code))
}

fn compare_computers(
  a: Outcome,
  b: Outcome,
  viewer: Name,
  event: Event,
  now: MonotonicTime,
) -> (Outcome, Outcome) {
  claim identical(result, (a.played_on(event, now), b.played_on(event, now)))
  claim result.0.guests == a.guests and result.1.guests == b.guests
  claim if a.news == b.news
      and games_look_alike(a.playing, b.playing, viewer)
      and games_look_alike(result.0.playing, result.1.playing, viewer) {
    result.0.news == result.1.news
  }

  outcomes = (a.played_on(event, now), b.played_on(event, now))
  proof if event is :depart | :act(:show(_) | :skip | :release(_))
      and a.playing is some(ours)
      and b.playing is some(theirs)
      and game.look_alike(ours, theirs, viewer) {
    game.computers_keep_secrets(ours, theirs, viewer, now)
  }

  outcomes
}

proof fn announcements_agree(
  a: Party,
  b: Party,
  before_a: Map<Name, Outbox>,
  before_b: Map<Name, Outbox>,
  ours: Outcome,
  theirs: Outcome,
  viewer: Name,
) {
  require before_a.get(viewer) == before_b.get(viewer) and a.guests == b.guests
  require a.has_announced(before_a, ours.playing, ours.news)
    and b.has_announced(before_b, theirs.playing, theirs.news)
  require ours.news == theirs.news
    and games_look_alike(ours.playing, theirs.playing, viewer)
    and not is_over(ours.playing)
  claim look_alike(a, b, viewer)

  status_agrees(ours.playing, theirs.playing, viewer)
}

proof fn replies_agree(
  a: Party,
  b: Party,
  before_a: Party,
  before_b: Party,
  viewer: Name,
  name: Name,
  event: Event,
) {
  require look_alike(before_a, before_b, viewer)
  require a.has_replied(before_a, name, event) and b.has_replied(before_b, name, event)
  claim look_alike(a, b, viewer)

  status_agrees(a.playing, b.playing, viewer)
}

proof fn status_agrees(a: Game?, b: Game?, viewer: Name) {
  claim if games_look_alike(a, b, viewer) { is_over(a) == is_over(b) }
  claim if games_look_alike(a, b, viewer) {
    every guests: Size { status(a, guests, viewer) == status(b, guests, viewer) }
  }

  if games_look_alike(a, b, viewer) and a is some(ours) and b is some(theirs) {
    game.view_keeps_secrets(ours, theirs, viewer)
    game.end_keeps_secrets(ours, theirs, viewer)
  }
}
