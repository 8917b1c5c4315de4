// The rules of one show. The deal is private to this module, so all that a guest can learn of it
// comes from `view`, from what a move returns, and from `ending`.
part privacy/game, outlook/game, winnable

import random
import ./command { Name }
import ./computer
import ./deal { Deal, Level }
import ./outlook { Known }
import ./solver
import ./story { Picture, Story, contains_all, progress }

// How many memories in a row one hint reveals.
pub const hint_size = 3

// How long the others have to wait for a guest before they may go on without them.
pub const patience = 2m

pub type Kind = person | computer(invited: MonotonicTime)

pub data Guest { name: Name, kind: Kind = :person }

// Only a person comes and goes, so the first three are for people.
type Presence = here | away(since: MonotonicTime) | released | computer

// `face_up` has the indexes of the memories that have been revealed before their slides.
data Seat { name: Name, presence: Presence = :here, face_up: Set<Int> = Set() }

fn Seat.is_here(self) -> Bool { @presence is :here }

fn Seat.is_computer(self) -> Bool { @presence is :computer }

// A guest is known by their index, which is the same in `seats` and in the deal's stories.
pub type Game {
  deal: Deal,
  seats: List<Seat>,
  slides: List<Picture> = [],
  turn: Size = 0,
  turn_began: MonotonicTime,
  skipped: Set<Int> = Set(),  // the guests who have been skipped, and have shown no slide since
  hints_used: Size = 0,
  is_hopeless: Bool,  // This is kept so that a board doesn't need a search.
}
  claim @seats.size == @deal.stories.size and @turn < @seats.size <= 5
  claim @slides.size <= @deal.slots
  claim @hints_used <= @seats.size  // The party shares one hint for each guest.

  // Nobody waits for a guest who has left, or for a computer whose story is complete.
  claim may_have_turn(@seats, @deal, @slides, @turn) or every seat in @seats { not seat.is_here() }

  claim are_different(@seats.map(seat => seat.name))

  // The warning is up to date, and goes only by what everyone knows.
  claim @is_hopeless == is_evidently_lost(@seats, @deal, @slides)

  // Once it has come, it stays.
  claim every method { @is_hopeless or not old @is_hopeless }

  // Only a skip counts against a guest, and only a slide makes up for it.
  claim every method except [skip, show, play_computers] { @skipped == old @skipped }

  // Whatever else happens to a game, now or in a later version, it turns no memory face up.
  claim every method except [hint, release] {
    @deal == old @deal
      and every guest, seat in @seats { seat.face_up == (old @seats)[guest].face_up }
  }

pub spec fn are_different(names: [Name]) -> Bool {
  every i in 0..names.size {
    every j in 0..i { names[i] != names[j] }
  }
}

pub type Refusal =
  | show_is_over
  | not_your_turn(Name)
  | no_hints_left
  | not_needed(Picture)
  | already_known
  | own_turn
  | not_away
  | too_soon(Name, seconds: Int)

pub Refusal is Shown {
  fn text(self) -> Text {
    match self {
      :show_is_over => "The show is over."
      :not_your_turn(name) => "It's {name}'s turn."
      :no_hints_left => "There are no hints left."
      :not_needed(picture) => "You have no {picture} still to come."
      :already_known => "That hint would tell the others nothing new."
      :own_turn => "It's your own turn."
      :not_away => "Nobody by that name is waiting to come back."
      :too_soon(name, seconds) => "Give {name} {seconds.with_noun("more second")}."
    }
  }
}

pub fn new(guests: [Guest], take dealt: Deal, now: MonotonicTime) -> Game {
  require guests.size == dealt.stories.size and guests.size <= deal.max_guests
  proved require are_different(guests.map(guest => guest.name))
  claim result.slides.is_empty() and result.deal == dealt
  claim result.turn_began == now and result.hints_used == 0 and result.skipped.is_empty()
  claim every at, seat in result.seats {
    seat.name == guests[at].name
      and seat.face_up.is_empty()
      and if guests[at].kind is :person { seat.is_here() } else { seat.is_computer() }
  }

  // The first turn goes to the earliest person.
  claim guests[result.turn].kind is :person
    and every at in 0..result.turn { guests[at].kind is not :person }

  seats = guests.map(guest => Seat {
    name: guest.name,
    presence: if guest.kind is :person { :here } else { :computer },
  })

  turn = guests.find_where(guest => guest.kind is :person) else panic("a person starts each show")
  is_hopeless = looks_hopeless(seats, dealt, [])
  Game { deal: dealt, seats, turn, turn_began: now, is_hopeless }
}

fn looks_hopeless(seats: [Seat], dealt: Deal, slides: [Picture]) -> Bool {
  claim result == is_evidently_lost(seats, dealt, slides)

  stories =
    List.filled_by(seats.size, guest => known(dealt.stories[guest], seats[guest].face_up, slides))
  outlook.is_hopeless(stories, slides, dealt.slots, dealt.spare())
}

fn known(memories: Story, face_up: Set<Int>, slides: [Picture]) -> Known {
  claim result == known_to_all(memories, face_up, slides)

  told = story.told_count(memories, slides)
  Known {
    told: copy memories[..told],
    untold: List.filled_by(memories.size - told, at => if face_up.has(told + at) {
      some(memories[told + at])
    } else {
      none
    }),
  }
}

pub fn Game.find_guest(self, name: Str) -> Size? { @seats.find_where(seat => seat.name == name) }

// Whether there's a person's seat with this name, and they haven't left.
pub spec fn Game.is_here(self, name: Str) -> Bool {
  any seat in @seats { seat.name == name and seat.is_here() }
}

pub spec fn Game.is_computer(self, name: Str) -> Bool {
  any seat in @seats { seat.name == name and seat.is_computer() }
}

pub fn Game.find_computer(self, name: Str) -> Size? {
  @seats.find_where(seat => seat.name == name and seat.is_computer())
}

// The seat that a person may come back to, which is theirs until it's released.
pub fn Game.find_kept_seat(self, name: Str) -> Size? {
  claim (result is not none)
    == any seat in @seats { seat.name == name and seat.presence is :here | :away(_) }

  guest = try @find_guest(name)
  if @seats[guest].presence is :released | :computer { none } else { guest }
}

pub proof fn Game.has_room_for(self, present: [Name], name: Name) {
  require are_different(present) and not present.has(name)
  require every other in present { @is_here(other) or @is_computer(other) }
  claim if @find_guest(name) is not none { present.size < 5 }

  if @find_guest(name) is not none {
    pigeonhole(present + [name], each => each, @seats.map(seat => seat.name))
  }
}

pub fn Game.name_of(self, guest: Size) -> Name { @seats[guest].name }

pub fn Game.whose_turn(self) -> Name { @seats[@turn].name }

pub spec fn Game.awaits_slide_from(self, name: Str) -> Bool {
  @seats[@turn].name == name
    and not contains_all(@slides, @deal.stories)
    and @slides.size < @deal.slots
}

// Progress is worked out from the slides, so the two can never disagree.
fn Game.told(self, guest: Size) -> Size { story.told_count(@deal.stories[guest], @slides) }

fn Game.is_won(self) -> Bool {
  claim result == contains_all(@slides, @deal.stories)

  prove every each in @deal.stories {
    story.contains(@slides, each) == (progress(each, @slides) == each.size)
  } by {
    story.finishes_if_contained(each, @slides)
  }

  @deal.stories.all(each => story.told_count(each, @slides) == each.size)
}

fn Game.is_over(self) -> Bool { @is_won() or @slides.size == @deal.slots }

// Puts a picture in the next slot, and returns the guests whose stories it advanced.
pub fn Game.show(edit self, guest: Size, slide: Picture, now: MonotonicTime) -> List<Name> {
  claim succeeds == (guest == old @turn and not (old self).is_over())
  claim if fails { identical(self, old self) }
  claim if fails refusal {
    refusal
      == if @is_over() { Refusal.show_is_over } else { Refusal.not_your_turn(@seats[@turn].name) }
  }

  claim if succeeds {
    self == Game {
      ..old self,
      slides: old @slides + [slide],
      turn: @turn,
      turn_began: now,
      skipped: @skipped,
      is_hopeless: @is_hopeless,
    } and is_next_turn(@seats, @deal, @slides, guest, @turn, none)
  }

  claim if succeeds {
    every other: Int {
      @skipped.has(other) == ((old @skipped).has(other) and other != guest)
    }
  }

  // A story advances by one memory if that memory is the slide, and otherwise stays where it is.
  claim if succeeds {
    every each in @deal.stories {
      told = progress(each, old @slides)
      progress(each, @slides) == if each.get(told) == slide { told + 1 } else { told }
    }
  }

  // It names just the guests whose stories have got further, in the order of their seats.
  claim if succeeds { result == moved(@seats, @deal, old @slides, @slides) }

  if @is_over() { fail Refusal.show_is_over }
  if guest != @turn { fail Refusal.not_your_turn(@seats[@turn].name) }

  var served = List<Name>()
  for other, seat in @seats {
    if @deal.stories[other].get(@told(other)) == slide { served.push(seat.name) }
  }

  @slides.push(slide)
  @skipped.swap_remove(guest)
  @turn = next_turn(@seats, @deal, @slides, @turn)
  @turn_began = now
  @is_hopeless = looks_hopeless(@seats, @deal, @slides)
  proof warning_stays(@seats, @seats, @deal, old @slides, [slide])
  served
}

spec fn moved(seats: [Seat], dealt: Deal, before: [Picture], after: [Picture]) -> [Name] {
  range_list(0, min(seats.size, dealt.stories.size))
    .filter(guest => progress(dealt.stories[guest], after) > progress(dealt.stories[guest], before))
    .map(guest => seats[guest].name)
}

pub data Slide { shown_by: Name, picture: Picture, served: List<Name> }

// Computers don't play to an empty room.
pub fn Game.awaits_computer(self) -> Bool {
  @seats[@turn].is_computer() and not @is_over() and @seats.any(seat => seat.is_here())
}

// Plays each computer that the turn reaches, until it's a person's turn or the show is over.
pub fn Game.play_computers(edit self, now: MonotonicTime) -> List<Slide> {
  claim not @awaits_computer()
  claim self == Game {
    ..old self,
    slides: @slides,
    turn: @turn,
    turn_began: @turn_began,
    skipped: @skipped,
    is_hopeless: @is_hopeless,
  }

  claim every guest, seat in @seats {
    seat.is_computer() or @skipped.has(guest) == (old @skipped).has(guest)
  }

  claim if (old self).awaits_computer() {
    @turn_began == now
  } else {
    self == old self and result.is_empty()
  }

  claim (old self).leads_to(result, @slides, @turn)

  // Each slide is chosen from what that computer can see just then.
  claim before Game.show(game, guest, picture, _) {
    last computer.choose(seen) returned chosen and chosen == picture and seen == game.view(guest)
  }

  spec before = self
  var played = List<Slide>()
  while @awaits_computer() {
    invariant if played.is_empty() {
      self == before
    } else {
      before.awaits_computer() and @turn_began == now
    }

    invariant before.leads_to(played, @slides, @turn)

    shown_by = @whose_turn()
    picture = computer.choose(@view(@turn)) else panic("it can see its own next memory")
    served = @show(@turn, picture, now) catch _ { panic("it's the computer's turn") }
    played.push(Slide { shown_by, picture, served })
  }

  played
}

// Whether these are slides that computers showed, each on its own turn and with the guests that it
// moved, and they bring the show to `slides` and `turn`.
spec fn Game.leads_to(self, played: [Slide], slides: [Picture], turn: Int) -> Bool {
  claim if result { slides.size == @slides.size + played.size }

  latest = played.last() else return slides == @slides and turn == @turn
  guest = @find_guest(latest.shown_by) else return false
  if slides.last() != latest.picture { return false }
  earlier = slides[..slides.size - 1]
  @seats[guest].is_computer()
    and latest.served == moved(@seats, @deal, earlier, slides)
    and may_have_turn(@seats, @deal, slides, turn)
    and is_next_turn(@seats, @deal, slides, guest, turn, none)
    and @leads_to(played[..played.size - 1], earlier, guest)
}

// Passes the turn on from a guest who has had it for too long.
pub fn Game.skip(edit self, guest: Size, now: MonotonicTime) {
  claim succeeds == (guest != old @turn and now - old @turn_began >= 120s)
  claim if fails { identical(self, old self) }
  claim if fails refusal {
    refusal
      == if guest == @turn {
        Refusal.own_turn
      } else {
        too_soon(@seats[@turn].name, now - @turn_began)
      }
  }

  claim if succeeds {
    self == Game { ..old self, turn: @turn, turn_began: now, skipped: @skipped }
      and is_next_turn(@seats, @deal, @slides, old @turn, @turn, old @turn)
      and every other: Int {
        @skipped.has(other) == ((old @skipped).has(other) or other == old @turn)
      }
  }

  // So nobody can keep the turn from those who are here.
  claim if succeeds and @seats.get(guest) is some(seat) and seat.is_here() { @turn != old @turn }

  if guest == @turn { fail Refusal.own_turn }
  if too_soon(@whose_turn(), now - @turn_began) is some(refusal) { fail refusal }

  @skipped.add(@turn)
  @turn = next_turn(@seats, @deal, @slides, @turn, skipped: @turn)
  @turn_began = now
}

// How many places round the table `guest` is from `turn`, who is the furthest from themselves.
spec fn places_after(turn: Int, guest: Int, guests: Int) -> Int {
  if guest > turn { guest - turn } else { guest + guests - turn }
}

spec fn may_have_turn(seats: [Seat], dealt: Deal, slides: [Picture], guest: Int) -> Bool {
  seats.get(guest) is some(seat)
    and (seat.presence is :here
      or (seat.presence is :computer and is_unfinished(dealt, slides, guest)))
}

// Nobody who may have the turn, unless they were skipped, should have come before `next`. Those
// with a story to finish come first, and among equals, the nearest after `turn`.
spec fn is_next_turn(
  seats: [Seat],
  dealt: Deal,
  slides: [Picture],
  turn: Int,
  next: Int,
  skipped: Size?,
) -> Bool {
  every other in 0..seats.size {
    if not may_have_turn(seats, dealt, slides, other) or other == skipped {
      true
    } else if is_unfinished(dealt, slides, other) == is_unfinished(dealt, slides, next) {
      places_after(turn, next, seats.size) <= places_after(turn, other, seats.size)
    } else {
      is_unfinished(dealt, slides, next)
    }
  }
}

spec fn is_unfinished(dealt: Deal, slides: [Picture], guest: Int) -> Bool {
  dealt.stories.get(guest) is some(memories) and progress(memories, slides) < memories.size
}

// A guest whose story is complete could only guess, so the turn passes them by. But if the only
// stories left belong to guests who have gone, the people who are still here finish them.
fn next_turn(
  seats: [Seat],
  dealt: Deal,
  slides: [Picture],
  turn: Size,
  skipped: Size? = none,
) -> Size {
  require turn < seats.size
  claim result < seats.size
  claim if any guest in 0..seats.size {
    may_have_turn(seats, dealt, slides, guest) and guest != skipped
  } {
    may_have_turn(seats, dealt, slides, result) and result != skipped
  } else {
    result == turn
  }

  claim is_next_turn(seats, dealt, slides, turn, result, skipped)

  order = List.filled_by(seats.size, i => if turn + 1 + i < seats.size {
    turn + 1 + i
  } else {
    turn + 1 + i - seats.size
  })

  prove every guest in 0..seats.size {
    order[if guest > turn { guest - turn - 1 } else { guest + seats.size - turn - 1 }] == guest
  }

  at_table = order.filter(guest => seats[guest].presence is :here | :computer and guest != skipped)
  unfinished = at_table.first_where(
    guest => story.told_count(dealt.stories[guest], slides) < dealt.stories[guest].size
  )
  unfinished else at_table.first_where(guest => seats[guest].is_here()) else turn
}

// The guest's story stays in the show, with its secrets, and slides still move it.
pub fn Game.leave(edit self, guest: Size, now: MonotonicTime) {
  claim self == Game { ..old self, seats: @seats, turn: @turn, turn_began: @turn_began }
  claim every other, seat in @seats {
    if other != guest { seat == (old @seats)[other] }
  }

  claim @seats[guest] == Seat { ..(old @seats)[guest], presence: :away(now) }
  claim if guest == old @turn {
    is_next_turn(@seats, @deal, @slides, guest, @turn, none) and @turn_began == now
  } else {
    @turn == old @turn and @turn_began == old @turn_began
  }

  @seats[guest].presence = :away(now)
  if @turn == guest {
    @turn = next_turn(@seats, @deal, @slides, @turn)
    @turn_began = now
  }
}

pub fn Game.come_back(edit self, guest: Size) {
  claim self == Game { ..old self, seats: @seats, turn: @turn }
  claim every other, seat in @seats {
    before = (old @seats)[other]
    seat == if other == guest { Seat { ..before, presence: :here } } else { before }
  }

  // Coming back never moves the turn while anyone else is here.
  claim if any seat in old @seats { seat.is_here() } { @turn == old @turn }

  if not @seats.any(seat => seat.is_here()) { @turn = guest }
  @seats[guest].presence = :here
}

// Gives up on the named guest, and turns their story face up so that the others can finish it. They
// have to be away, or else to be holding the turn again after a skip.
pub fn Game.release(edit self, asker: Size, name: Str, now: MonotonicTime) {
  spec holder = (old @seats)[old @turn]
  spec is_holding_up = holder.name == name
    and holder.is_here()
    and (old @skipped).has(old @turn)
    and asker != old @turn
  claim succeeds
    == if is_holding_up {
      now - old @turn_began >= 120s
    } else {
      any seat in old @seats {
        seat.name == name and seat.presence is :away(since) and now - since >= 120s
      }
    }

  claim if fails { identical(self, old self) }
  claim self == Game {
    ..old self,
    seats: @seats,
    turn: @turn,
    turn_began: @turn_began,
    is_hopeless: @is_hopeless,
  }

  // The turn passes as if they had left.
  claim if succeeds and holder.name == name {
    is_next_turn(@seats, @deal, @slides, old @turn, @turn, none) and @turn_began == now
  } else {
    @turn == old @turn and @turn_began == old @turn_began
  }

  claim every guest, seat in old @seats {
    if succeeds and seat.name == name {
      @seats[guest] == Seat { name: seat.name, presence: :released, face_up: @seats[guest].face_up }
        and adds_run(seat.face_up, @seats[guest].face_up, 0, @deal.stories[guest].size)
    } else {
      @seats[guest] == seat
    }
  }

  guest = @find_guest(name) else fail Refusal.not_away
  since = match @seats[guest].presence {
    :away(left) => left
    :here if guest == @turn and guest != asker and @skipped.has(guest) => @turn_began
    :here | :released | :computer => fail Refusal.not_away
  }

  if too_soon(@seats[guest].name, now - since) is some(refusal) { fail refusal }

  @leave(guest, now)
  @seats[guest].presence = :released
  turn_face_up(edit @seats[guest].face_up, 0, @deal.stories[guest].size)
  @is_hopeless = looks_hopeless(@seats, @deal, @slides)
  proof warning_stays(old @seats, @seats, @deal, @slides, [])
}

// Returns a refusal until the others have waited long enough for this guest.
fn too_soon(name: Name, waited: Duration) -> Refusal? {
  claim (result is none) == (waited >= 120s)

  // The wait that it asks for is enough, and a second less wouldn't be.
  claim if result is some(refusal) {
    refusal is :too_soon(who, seconds)
      and who == name
      and if waited >= 0s {
        0 <= waited.micros() + (seconds - 120) * 1_000_000 < 1_000_000
      }
  }

  if waited >= patience { return none }
  Refusal.too_soon(name, (patience - waited).round_up(1s).seconds())
}

// Reveals a run of the guest's memories, and returns it. It begins at `first`, or else at the first
// one that the others can't see. A hint doesn't need a turn, and doesn't use one.
pub fn Game.hint(edit self, guest: Size, first: Picture?) -> List<Picture> {
  claim if fails { identical(self, old self) }
  claim if succeeds {
    self == Game {
      ..old self,
      seats: @seats,
      hints_used: old @hints_used + 1,
      is_hopeless: @is_hopeless,
    } and @seats[guest] == Seat { ..(old @seats)[guest], face_up: @seats[guest].face_up }
  }

  claim every other, seat in @seats {
    if other != guest { seat == (old @seats)[other] }
  }

  // While the show is on and a hint is left, one is accepted exactly if it would tell a secret.
  spec before = old self
  spec size = before.deal.stories[guest].size
  spec is_allowed = not before.is_over() and before.hints_used < before.seats.size
  claim succeeds
    == (is_allowed and any start in 0..size {
      before.begins_hint(guest, first, start)
        and any at in start..min(start + 3, size) { before.is_secret(guest, at) }
    })

  // So a guest who has any secret can always ask for a plain hint.
  claim if is_allowed and first is none and any at in 0..size { before.is_secret(guest, at) } {
    succeeds
  }

  claim if fails refusal {
    match refusal {
      :show_is_over => @is_over()
      :no_hints_left => @hints_used == @seats.size
      :not_needed(picture) => first == picture
        and every at in 0..size { not before.fits_hint(guest, first, at) }
      :already_known =>
        is_allowed and (first is none or any at in 0..size { before.fits_hint(guest, first, at) })
      :not_your_turn(_) | :own_turn | :not_away | :too_soon(_, _) => false
    }
  }

  // The hint is three memories of the guest's real story, or as many as are left, from where they
  // asked. Nothing else is turned face up.
  claim if succeeds {
    any start in 0..size {
      end = min(start + 3, size)
      before.begins_hint(guest, first, start)
        and result == @deal.stories[guest][start..end]
        and adds_run(before.seats[guest].face_up, @seats[guest].face_up, start, end)
    }
  }

  if @is_over() { fail Refusal.show_is_over }
  if @hints_used == @seats.size { fail Refusal.no_hints_left }

  start = @hint_start(guest, first)
  end = min(start + hint_size, @deal.stories[guest].size)
  if not @has_secret(guest, start, end) { fail Refusal.already_known }

  turn_face_up(edit @seats[guest].face_up, start, end)
  @hints_used += 1
  @is_hopeless = looks_hopeless(@seats, @deal, @slides)
  proof warning_stays(old @seats, @seats, @deal, @slides, [])
  copy @deal.stories[guest][start..end]
}

// Whether a memory has been neither told nor revealed.
spec fn Game.is_secret(self, guest: Int, at: Int) -> Bool {
  @deal.stories.get(guest) is some(memories)
    and progress(memories, @slides) <= at < memories.size
    and not @seats[guest].face_up.has(at)
}

// Whether a memory is still to come, and is the picture asked for, or a secret if none was.
spec fn Game.fits_hint(self, guest: Int, first: Picture?, at: Int) -> Bool {
  picture = first else return @is_secret(guest, at)
  @deal.stories.get(guest) is some(memories)
    and at >= progress(memories, @slides)
    and memories.get(at) == picture
}

spec fn Game.begins_hint(self, guest: Int, first: Picture?, start: Int) -> Bool {
  @fits_hint(guest, first, start) and every at in 0..start { not @fits_hint(guest, first, at) }
}

spec fn adds_run(before: Set<Int>, after: Set<Int>, start: Int, end: Int) -> Bool {
  every at: Size { after.has(at) == (before.has(at) or start <= at < end) }
}

fn turn_face_up(edit face_up: Set<Int>, start: Size, end: Size) {
  claim adds_run(old face_up, face_up, start, end)

  for at in start..end { face_up.add(at) }
}

fn Game.hint_start(self, guest: Size, first: Picture?) -> Size {
  memories = @deal.stories[guest]
  for at in @told(guest)..memories.size {
    if memories[at] == first or (first is none and not @seats[guest].face_up.has(at)) { return at }
  }

  fail if first is some(picture) { Refusal.not_needed(picture) } else { Refusal.already_known }
}

fn Game.has_secret(self, guest: Size, start: Size, end: Size) -> Bool {
  for at in start..end {
    if not @seats[guest].face_up.has(at) { return true }
  }

  false
}

// A memory as one guest sees it. An `own` memory is hidden from the others.
pub type Card = told(Picture) | face_up(Picture) | own(Picture) | hidden

pub data Row { name: Name, is_here: Bool, is_computer: Bool = false, cards: List<Card> }

pub data View {
  viewer: Size,
  rows: List<Row>,
  turn: Size,
  slots: Size,
  slots_used: Size,
  hints_left: Size,
  is_hopeless: Bool = false,
}

pub fn Game.view(self, viewer: Size) -> View {
  claim result.viewer == viewer and result.turn == @turn
  claim result.slots == @deal.slots and result.slots_used == @slides.size
  claim result.hints_left == @seats.size - @hints_used
  claim result.is_hopeless == @is_hopeless
  claim result.rows.size == @seats.size
  claim every guest, row in result.rows {
    row.name == @seats[guest].name
      and row.is_here == @seats[guest].is_here()
      and row.is_computer == @seats[guest].is_computer()
  }

  // A memory that is still to come is a secret, unless it has been turned face up. Nobody else sees
  // it, and its owner sees that it's a secret.
  claim every guest, row in result.rows {
    every at, card in row.cards {
      is_public = at < progress(@deal.stories[guest], @slides) or @seats[guest].face_up.has(at)
      (card is :hidden) == (guest != viewer and not is_public)
        and (card is :own(_)) == (guest == viewer and not is_public)
    }
  }

  // The board has each whole story in its own order, told just as far as the slides have got.
  claim every guest, row in result.rows {
    memories = @deal.stories[guest]
    row.cards.size == memories.size and every at, card in row.cards {
      (card is :told(_)) == (at < progress(memories, @slides))
        and if card is :told(memory) | :face_up(memory) | :own(memory) { memory == memories[at] }
    }
  }

  rows = List.filled_by(@seats.size, guest => Row {
    name: @seats[guest].name,
    is_here: @seats[guest].is_here(),
    is_computer: @seats[guest].is_computer(),
    cards: List.filled_by(@deal.stories[guest].size, at => @card(viewer, guest, at)),
  })

  View {
    viewer,
    rows,
    turn: @turn,
    slots: @deal.slots,
    slots_used: @slides.size,
    hints_left: @seats.size - @hints_used,
    is_hopeless: @is_hopeless,
  }
}

// A guest is never misled about what the others can see. A card that's marked as their secret is
// hidden from everyone else, and everyone sees each of their other cards just as they do.
pub proof fn owner_knows_what_others_see(game: Game, owner: Size, other: Size) {
  require owner < game.seats.size and other != owner
  claim every at, card in game.view(owner).rows[owner].cards {
    game.view(other).rows[owner].cards[at] == if card is :own(_) { Card.hidden } else { card }
  }
}

fn Game.card(self, viewer: Size, guest: Size, at: Size) -> Card {
  memory = @deal.stories[guest][at]
  if at < @told(guest) { return :told(memory) }
  if @seats[guest].face_up.has(at) { return :face_up(memory) }
  if guest == viewer { :own(memory) } else { :hidden }
}

pub data Ending { is_won: Bool, names: List<Name>, deal: Deal, slides: List<Picture> }

// Everything is revealed, but only once the show is over.
pub fn Game.ending(self) -> Ending? {
  claim (result is not none)
    == (contains_all(@slides, @deal.stories) or @slides.size == @deal.slots)
  claim if result is some(ending) {
    ending.deal == @deal
      and ending.slides == @slides
      and ending.names == @seats.map(seat => seat.name)
      and ending.is_won == contains_all(@slides, @deal.stories)
  }

  if not @is_over() { return none }
  Ending { is_won: @is_won(), names: @seats.map(seat => seat.name), deal: @deal, slides: @slides }
}
