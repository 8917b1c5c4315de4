// A plain model of one show, written from README.md and NOTES.md. It says every word that each
// guest should be sent, and shares none of the server's rules or text but the pictures' captions.
import ./story { Picture }

pub data Guest {
  name: Text,
  code: Text = "",
  memories: List<Picture>,
  told: Int = 0,
  revealed: Set<Int> = Set(),
  passed_over: List<Picture> = [],  // the slides since their story last moved
  is_computer: Bool = false,
  is_here: Bool = true,
  is_released: Bool = false,
  is_skipped: Bool = false,                             // since their last slide
  since: MonotonicTime = MonotonicTime.distant_past(),  // when they last sat down, or left
}

pub fn Guest.label(self) -> Text {
  if @is_computer { "{@name} (computer)" } else { @name }
}

// `present` has the labels of those who are here, in the order that they last arrived.
pub data Model {
  guests: List<Guest>,
  present: List<Text>,
  slots: Int,
  spare: Int,
  slides: Int = 0,
  hints: Int = 0,
  turn: Int = 0,
  turn_began: MonotonicTime,
}

pub fn spare_slots(guests: Int, level: Str) -> Int {
  usual = if guests <= 3 { 1 } else { 2 }
  match level {
    "easy" => usual + 1
    "hard" => usual - 1
    else => usual
  }
}

// A reply goes only to the guest who asked. News goes to everyone, followed by their board.
pub type Answer = reply(Text) | news(Text)

pub fn Model.is_won(self) -> Bool { @guests.all(guest => guest.told == 6) }

pub fn Model.is_over(self) -> Bool { @is_won() or @slides == @slots }

pub fn Model.show(edit self, seat: Int, picture: Picture) -> Answer {
  if seat != @turn { return :reply("It's {@guests[@turn].name}'s turn.") }

  @guests[seat].is_skipped = false
  news = @fill_slot(picture, Clock.monotonic())
  @play_on(news)
}

fn Model.fill_slot(edit self, picture: Picture, now: MonotonicTime) -> Text {
  seat = @turn
  var moved = List<Text>()
  for edit guest in @guests {
    if guest.memories.get(guest.told) == picture {
      guest.told += 1
      guest.passed_over = []
      moved.push(guest.name)
    } else {
      guest.passed_over.push(picture)
    }
  }

  @slides += 1
  @pass_turn(now, may_stay: true)
  reaction = match moved.pop() {
    none => "Polite silence: nobody needed that next."
    some(only) if moved.is_empty() => "It moves {only} on."
    some(last) => "A cheer! It moves {moved.join(", ")} and {last} on."
  }

  "{@guests[seat].name} shows {picture.name}: {picture.caption}. {reaction}"
}

fn Model.play_on(edit self, take news: Text) -> Answer {
  while @guests[@turn].is_computer and not @is_over() {
    news.add("\n{@fill_slot(@computer_choice(), @turn_began)}")
  }

  :news(news)
}

fn Model.computer_choice(self) -> Picture {
  var runs = List<List<Picture>>()
  for seat, guest in @guests {
    var end = guest.told
    while end < 6 and (seat == @turn or guest.revealed.has(end)) { end += 1 }
    runs.push(copy guest.memories[guest.told..end])
  }

  // Of equals, the first to be tried is kept.
  own = runs[@turn][0]
  var best = own, fewest = 100, known = Map<List<List<Picture>>, Int>()
  for picture in Picture.all.filter(other => other != own) + [own] {
    if runs.any(run => run.first() == picture) {
      needed = slides_needed(struck_out(runs, picture), edit known)
      if needed < fewest {
        best = picture
        fewest = needed
      }
    }
  }

  best
}

fn struck_out(runs: [List<Picture>], picture: Picture) -> List<List<Picture>> {
  runs.map(run => copy run[if run.first() == picture { 1 } else { 0 }..])
}

fn slides_needed(runs: List<List<Picture>>, edit known: Map<List<List<Picture>>, Int>) -> Int {
  if known.get(runs) is some(needed) { return needed }

  var options = List<Int>()
  for run in runs {
    if run.first() is some(picture) {
      options.push(1 + slides_needed(struck_out(runs, picture), edit known))
    }
  }

  known[runs] = options.min() else 0
  known[runs]
}

fn Model.pass_turn(edit self, now: MonotonicTime, may_stay: Bool) {
  @turn_began = now
  for may_be_finished in [false, true] {
    for places in 1..=@guests.size {
      seat = (@turn + places) % @guests.size
      if seat == @turn and not may_stay { continue }
      if @guests[seat].is_computer and @guests[seat].told == 6 { continue }
      if @guests[seat].is_here and (may_be_finished or @guests[seat].told < 6) {
        @turn = seat
        return
      }
    }
  }
}

pub fn Model.hint(edit self, seat: Int, first: Picture?) -> Answer {
  if @hints == @guests.size { return :reply("There are no hints left.") }

  edit guest = @guests[seat]
  var start = guest.told
  if first is some(picture) {
    while start < 6 and guest.memories[start] != picture { start += 1 }
    if start == 6 { return :reply("You have no {picture.name} still to come.") }
  } else {
    while guest.revealed.has(start) { start += 1 }
  }

  run = [start, start + 1, start + 2].filter(at => at < 6)
  if run.all(at => guest.revealed.has(at)) {
    return :reply("That hint would tell the others nothing new.")
  }

  guest.revealed.extend(run)
  @hints += 1
  :news(
    "{guest.name} hints: \"I'll need {run.map(at => "{guest.memories[at].name}").join(", then ")}.\""
  )
}

pub fn Model.ask(edit self, asked: Int) -> Answer {
  if not @guests[asked].is_computer { return :reply("No computer guest has that name.") }
  @hint(asked, none)
}

pub fn Model.leave(edit self, seat: Int) -> Answer {
  name = @guests[seat].name
  @guests[seat].is_here = false
  @guests[seat].since = max(Clock.monotonic(), @guests[seat].since + 1s)
  @present.retain(other => other != name)
  if @turn == seat { @pass_turn(@guests[seat].since, may_stay: false) }
  @play_on("{name} has left. Here now: {@present.join(", ")}.")
}

pub fn Model.come_back(edit self, seat: Int) -> Answer {
  if @guests[seat].is_released { return :reply("That party is in the middle of a show.") }

  name = @guests[seat].name
  @guests[seat].is_here = true
  @guests[seat].since = Clock.monotonic()
  @present.push(name)
  :news("{name} has arrived. Here now: {@present.join(", ")}.")
}

pub fn Model.take_over(edit self, seat: Int) -> Answer {
  @guests[seat].since = Clock.monotonic()
  :reply(@board(seat))
}

fn too_soon(name: Str, since: MonotonicTime) -> Answer? {
  var seconds = 0
  while Clock.monotonic() + 1s * seconds < since + 2m { seconds += 1 }
  match seconds {
    0 => none
    1 => :reply("Give {name} 1 more second.")
    else => :reply("Give {name} {seconds} more seconds.")
  }
}

pub fn Model.skip(edit self, seat: Int) -> Answer {
  if seat == @turn { return :reply("It's your own turn.") }

  name = @guests[@turn].name
  if too_soon(name, @turn_began) is some(answer) { return answer }
  @guests[@turn].is_skipped = true
  @pass_turn(Clock.monotonic(), may_stay: false)
  @play_on("{@guests[seat].name} skips {name}'s turn.")
}

pub fn Model.release(edit self, seat: Int, released: Int) -> Answer {
  edit guest = @guests[released]
  has_walked_off = guest.is_skipped and released == @turn and released != seat
  if guest.is_released or (guest.is_here and not has_walked_off) {
    return :reply("Nobody by that name is waiting to come back.")
  }

  name = copy guest.name
  if too_soon(name, if guest.is_here { @turn_began } else { guest.since }) is some(answer) {
    return answer
  }

  guest.is_here = false
  guest.is_released = true
  guest.revealed.extend([0, 1, 2, 3, 4, 5])
  @present.retain(other => other != name)
  if released == @turn { @pass_turn(Clock.monotonic(), may_stay: false) }
  @play_on("{@guests[seat].name} releases {name}'s seat.")
}

// Whether some choice of the people's slides, hints and asks wins. It tries them all, apart from
// going on once the stories can't fit.
pub fn Model.can_be_won(self) -> Bool {
  var tried = Set<List<Int>>(), known = Map<List<List<Picture>>, Int>()
  @has_win(edit tried, edit known)
}

fn Model.has_win(
  self,
  edit tried: Set<List<Int>>,
  edit known: Map<List<List<Picture>>, Int>,
) -> Bool {
  if @is_over() { return @is_won() }

  untold = @guests.map(guest => copy guest.memories[guest.told..])
  if slides_needed(untold, edit known) > @slots - @slides { return false }

  var state: List<Int> = [@slides, @hints, @turn]
  for guest in @guests {
    state.push(guest.told)
    for at in guest.told..6 {
      state.push(if guest.revealed.has(at) { 1 } else { 0 })
    }
  }

  if not tried.add(state) { return false }

  for picture in Picture.all {
    var next = self
    _ = next.show(@turn, picture)
    if next.has_win(edit tried, edit known) { return true }
  }

  for seat, guest in @guests {
    firsts: List<Picture?> = if guest.is_computer {
      [none]
    } else {
      untold[seat].map(each => some(each))
    }

    for first in firsts {
      var next = self
      if next.hint(seat, first) is :news(_) and next.has_win(edit tried, edit known) { return true }
    }
  }

  false
}

// The pictures that the others could take each untold memory for.
fn Guest.guesses(self) -> List<List<Picture>> {
  var unseen = List<Picture>(), guesses = List<List<Picture>>()
  for picture in Picture.all {
    is_seen = @memories.find(picture) is some(at) and (at < @told or @revealed.has(at))
    if not is_seen { unseen.push(picture) }
  }

  for at in @told..6 {
    guesses.push(
      if @revealed.has(at) {
        [@memories[at]]
      } else {
        unseen.filter(picture => at > @told or not @passed_over.has(picture))
      }
    )
  }

  guesses
}

fn Model.has_warning(self) -> Bool {
  var known = Map<List<List<Picture>>, Int>()
  needed = slides_needed(@guests.map(guest => copy guest.memories[..guest.told]), edit known)
  @slides - needed > @spare or not @might_fit()
}

// Follows every way of filling the slots that are left, and sees whether any could tell everything.
fn Model.might_fit(self) -> Bool {
  guesses = @guests.map(guest => guest.guesses())
  var reached = Set<List<Int>>(), latest: List<List<Int>> = [@guests.map(_ => 0)]
  for _ in @slides..@slots {
    for told in replace(edit latest, []) {
      for picture in Picture.all {
        var next = told
        for seat, edit count in next {
          if guesses[seat].get(count)?.has(picture) == true { count += 1 }
        }

        if reached.add(next) { latest.push(next) }
      }
    }
  }

  reached.has(guesses.map(each => each.size))
}

pub fn Model.board(self, viewer: Int) -> Text {
  var text = ""
  for seat, guest in @guests {
    text.add(
      guest.label() + if seat == viewer { " (you)" } else if guest.is_here { "" } else { " (away)" }
    )
    for at, memory in guest.memories {
      text.add(
        if at < guest.told {
          " [{memory.name}]"
        } else if guest.revealed.has(at) {
          " {memory.name.upper_ascii()}"
        } else if seat == viewer {
          " {memory.name}"
        } else {
          " ?"
        }
      )
    }

    text.add("\n")
  }

  if @has_warning() {
    text.add("This show can't be won now, but you can play it out.\n")
  }

  turn = if @turn == viewer {
    "Your turn: show PICTURE"
  } else {
    "It's {@guests[@turn].name}'s turn."
  }

  text + "Slots left: {@slots - @slides} of {@slots}. Hints left: {@guests.size - @hints}. {turn}"
}
