import ./deal { GuestCount }
import ./testing/notation { deal_of, pictures }

const names: List<Name> = ["ann", "bob", "cy", "di", "ed"]
const now = MonotonicTime.distant_past()

fn seated(count: Size, computers: [Str] = []) -> List<Guest> {
  names[..count].map(name => Guest {
    name,
    kind: if computers.has(name) { :computer(now) } else { :person },
  })
}

// The shortest show is school, seaside, job, dog, baby, and there's one spare slot.
fn sample(computers: [Str] = []) -> Game {
  new(seated(3, computers), deal_of(["school seaside job dog", "seaside", "job dog baby"], 1), now)
}

test "one picture serves everyone who needs it next, and nobody who needs it later" {
  var game = sample()
  expect game.show(0, :school, now) == ["ann"]
  expect game.show(1, :dog, now) == []
  expect game.show(2, :seaside, now) == ["ann", "bob"]
  expect game.view(2).rows.map(row => row.cards) == [
    [:told(:school), :told(:seaside), :hidden, :hidden],
    [:told(:seaside)],
    [:own(:job), :own(:dog), :own(:baby)],
  ]
}

test "turns go round, past a guest whose story is complete" {
  var game = sample()
  expect game.show(1, :seaside, now) fails :not_your_turn("ann")
  _ = game.show(0, :school, now)
  _ = game.show(1, :seaside, now)
  _ = game.show(2, :job, now)
  _ = game.show(0, :dog, now)
  expect game.turn == 2
}

test "the last slot can win the game, and otherwise loses it" {
  last = each(Picture.baby, Picture.train)
  var game = sample()
  for slide in [Picture.dance, :school, :seaside, :job, :dog, last] {
    expect game.ending() is none
    _ = game.show(game.turn, slide, now)
  }

  expect game.ending()?.is_won == (last == :baby)
  expect game.show(game.turn, :baby, now) fails :show_is_over
}

test "a hint reveals three memories in a row, from any that is still to come" {
  var game = sample()
  expect game.hint(0, :seaside) == [:seaside, :job, :dog]
  expect game.view(1).rows[0].cards == [:hidden, :face_up(:seaside), :face_up(:job), :face_up(:dog)]
  expect game.hint(2, :dog) == [:dog, :baby]
  expect game.view(1).hints_left == 1 and game.turn == 0
}

test "a plain hint begins at the first memory that the others can't see" {
  var game = sample()
  expect game.hint(0, none) == [:school, :seaside, :job]
  expect game.hint(0, none) == [:dog]
  expect game.hint(0, none) fails :already_known
  expect game.hint(1, none) == [:seaside]
  expect game.hint(2, none) fails :no_hints_left
}

test "a hint that is false or tells nothing is refused, and costs nothing" {
  var game = sample()
  _ = game.show(0, :school, now)
  expect game.hint(0, :school) fails :not_needed(:school)
  expect game.hint(0, :baby) fails :not_needed(:baby)
  _ = game.hint(0, none)
  expect game.hint(0, :job) fails :already_known
  expect game.view(0).hints_left == 2
}

test "a guest who leaves loses their turn until they come back, and keeps their secrets" {
  var game = sample()
  game.leave(0, now)
  expect game.turn == 1
  expect game.view(1).rows[0].cards.all(card => card is :hidden)
  _ = game.show(1, :school, now)
  _ = game.show(2, :train, now)
  expect game.turn == 1

  game.come_back(0)
  _ = game.show(1, :seaside, now)
  _ = game.show(2, :job, now)
  expect game.turn == 0
}

test "a seat can be released from exactly two minutes after its guest left" {
  var game = sample()
  game.leave(2, now)
  expect game.release(0, "cy", now) fails :too_soon("cy", 120)
  expect game.release(0, "cy", now + 119s - 1us) fails :too_soon("cy", 2)
  expect game.release(0, "cy", now + 119s) fails :too_soon("cy", 1)
  expect game.release(0, "cy", now + 120s - 1us) fails :too_soon("cy", 1)

  game.release(0, "cy", now + 120s)
  expect game.view(1).rows.map(row => row.cards) == [
    List.filled(4, Card.hidden),
    [:own(:seaside)],
    [:face_up(:job), :face_up(:dog), :face_up(:baby)],
  ]
}

test "a skip goes to a guest with a story to finish, or else to any other who is here" {
  var game = sample()
  _ = game.show(0, :seaside, now)
  expect game.turn == 2  // bob's story is complete.
  game.skip(1, now + 2m)
  expect game.turn == 0
  game.skip(1, now + 4m)
  expect game.turn == 2

  game.leave(2, now + 7m)
  expect game.skip(1, now + 8m) fails :too_soon("ann", 60)
  game.skip(1, now + 9m)
  expect game.turn == 1

  _ = game.show(1, :train, now + 10m)
  expect game.skip(1, now + 12m - 1us) fails :too_soon("ann", 1)
  expect game.skip(0, now + 12m) fails :own_turn
}

test "a guest who gets the turn twice in a row has two minutes each time" {
  var game = sample()
  game.leave(2, now)
  _ = game.show(0, :seaside, now + 1m)
  expect game.turn == 0
  expect game.skip(1, now + 2m) fails :too_soon("ann", 60)
}

test "the last guest here finishes the others' stories, even once their own is complete" {
  var game = sample()
  game.leave(2, now)
  game.leave(0, now)
  for slide in [Picture.school, :seaside, :job, :dog, :baby] { _ = game.show(1, slide, now) }
  expect game.ending()?.is_won == true
}

test "playing the shortest show wins any deal" (seed: u32, guests: GuestCount, level: Level) {
  var game = begin(seated(guests), level, seed, now)
  for slide in copy game.deal.shortest { _ = game.show(game.turn, slide, now) }
  expect game.ending()?.is_won == true
}

test "the first turn goes to the earliest person" {
  var game = sample(computers: ["ann"])
  expect game.turn == 1 and game.play_computers(now) == []
}

test "computers play in order until it's a person's turn, whose two minutes start then" {
  var game = sample(computers: ["ann", "cy"])
  _ = game.show(1, :train, now)
  expect game.play_computers(now + 1s) == [
    Slide { shown_by: "cy", picture: :job, served: ["cy"] },
    Slide { shown_by: "ann", picture: :school, served: ["ann"] },
  ]
  expect game.turn == 1 and game.turn_began == now + 1s
}

test "computers stop when the slots run out" {
  var game = sample(computers: ["ann", "cy"])
  _ = game.show(1, :seaside, now)
  expect game.play_computers(now).map(slide => slide.picture)
    == [:job, :school, :dog, :seaside, :baby]
  expect game.ending()?.is_won == false
}

test "a computer whose story is complete never gets the turn, even by a skip or a departure" {
  var game = sample(computers: ["bob"])
  _ = game.show(0, :seaside, now)
  expect game.turn == 2
  game.skip(0, now + 2m)
  expect game.turn == 0
  game.leave(0, now + 2m)
  expect game.turn == 2
}

test "computers don't play on once every person has left" {
  var game = sample(computers: ["bob", "cy"])
  game.leave(0, now)
  expect game.play_computers(now) == []
  game.come_back(0)
  expect game.turn == 0
}

test "a computer's seat can't be come back to or released" {
  var game = sample(computers: ["bob"])
  expect game.find_kept_seat("bob") is none
  expect game.release(0, "bob", now + 1h) fails :cannot_be_released
}

fn stories_for(guests: [Guest], level: Level, seed: u64) -> List<Story> {
  begin(guests, level, seed, now).deal.stories
}

fn first_drawn(guests: GuestCount, level: Level, seed: u64) -> List<Story> {
  var rng = random.new(seed)
  deal.draw(edit rng, guests, level).stories
}

test "every bit of the seed changes every guest's story" {
  guests = seated(3, each(List<Str>(), ["bob", "cy"]))
  usual = stories_for(guests, :normal, 0)
  for bit in 0..64 {
    stories = stories_for(guests, :normal, u64(1) << bit)
    expect [0, 1, 2].all(guest => stories[guest] != usual[guest])
  }
}

// Three guests have 8 trillion deals. If the draw could make only a million, about 18 would repeat.
test "six thousand seeds give six thousand deals" {
  deals = List.filled_by(6000, seed => stories_for(seated(3), :normal, u64(seed)))
  expect Set.of(deals).size == 6000
}

// Each count should be near 100, with a standard deviation of 9.
test "no memory can be guessed from its place, or from another guest's" {
  guests = each(seated(2), seated(3, ["bob", "cy"]))
  deals = List.filled_by(800, seed => stories_for(guests, :hard, u64(seed)))
  for at in 0..6 {
    for picture in Picture.all {
      for guest in 0..guests.size {
        expect 60 < deals.count(stories => stories[guest][at] == picture) < 140
      }
    }

    expect 60 < deals.count(stories => stories[0][at] == stories[1][at]) < 140
  }
}

test "people who are alone get the first deal that's drawn" (
  seed: u64,
  count: GuestCount,
  level: Level,
) {
  expect stories_for(seated(count), level, seed) == first_drawn(count, level, seed)
}

// The more that are passed over, the more a guest could guess from having been given the deal.
test "few deals are passed over, even for one person at the hard level" {
  set_time_limit(120s)
  count = each(2..=5)
  guests = seated(count, ["bob", "cy", "di", "ed"])
  var passed_over = 0
  for seed in 0..200 {
    if stories_for(guests, :hard, u64(seed)) != first_drawn(count, :hard, u64(seed)) {
      passed_over += 1
    }
  }

  expect passed_over <= 8
}

test "a deal that two computers would lose is passed over, though three people can win it" {
  dealt = deal_of(
    [
      "school train dog dance seaside baby",
      "house job baby school dog dance",
      "job dance seaside train baby dog",
    ],
    0,
  )
  expect dealt.slots == 11 and accept(seated(3, ["bob", "cy"]), dealt, now) is none

  var game = accept(seated(3), dealt, now) else panic("people get every deal")
  for slide in pictures("house job baby school train dog dance seaside train baby dog") {
    _ = game.show(game.turn, slide, now)
  }

  expect game.ending()?.is_won == true
}

test "a deal that one computer between two people would lose is passed over" {
  dealt = deal_of(
    [
      "baby job dog train seaside dance",
      "school dog seaside dance baby job",
      "dance dog baby job school train",
    ],
    0,
  )
  expect dealt.slots == 11 and accept(seated(3, ["bob"]), dealt, now) is none
}

test "steps count as a win only if each is accepted, and the computers' slides go with them" {
  game = new(seated(2, ["bob"]), deal_of(["school job dog", "dog house"], 0), now)
  expect game.plays_to_a_win([:hint(0), :show(:school), :show(:dog)])
  expect not game.plays_to_a_win([:show(:school), :show(:job), :show(:dog)])
  expect not game.plays_to_a_win([:hint(0), :show(:school)])
  expect not game.plays_to_a_win([:hint(0), :hint(0), :show(:school), :show(:dog)])
}
