// Shows on deals that are chosen by hand, or by their seeds.
import random
import ./command
import ./model { Model }
import ./outbox { max_outbox_size }
import ./testing/notation { deal_of, pictures }
import ./testing/setup { model_of }
import ./testing/texts { fell_behind, not_waiting, released, warning }

const now = MonotonicTime.distant_past()

// Two stories that several tests deal out.
const usual = "dog house baby dance train school"
const school_first = "school job dog house baby seaside"

// Seats the guests in this order. Those with a grandparent's name are computers.
fn party_of(names: Str) -> Party {
  var party = Party.new()
  for name in names.words() {
    if name is "gran" | "pop" | "nan" | "papa" {
      party.act("ann", :invite(name), 0, now)
    } else {
      _ = party.join(name, none, seat_code.draw())
    }
  }

  party
}

// Returns all that the guest is then sent, or their refusal.
fn Party.enter(edit self, name: Name, line: Str, after: Duration = 0s) -> ignorable Text {
  :move(move) = command.parse(line) else panic("not a move")
  _ = @take_outbox(name)
  _ = @act(name, move, 0, now + after) catch refusal { return "{refusal}\n" }
  @take_outbox(name).news
}

// Starts a show, and returns ann's board, which never has the warning yet.
fn Party.deal_out(edit self, stories: [Str], spare: Size = 1) -> ignorable Text {
  @playing = game.new(@guests, deal_of(stories, spare), now)
  board = @enter("ann", "look")
  expect not board.contains(warning)
  board
}

// Each slide is shown by whoever has the turn.
fn Party.play(edit self, slides: Str) {
  for slide in pictures(slides) {
    @act(@playing?.whose_turn() else panic("no show"), :show(slide), 0, now)
  }
}

// The slides and the boards' last lines, in order, as in "ann shows dog; Slots left: 9 of 10...".
fn outline(text: Str) -> Text {
  text.lines()
    .filter(line => line.contains(" shows ") or line.starts_with("Slots left"))
    .map(line => if line.contains(" shows ") { "{line.cut(':').0}" } else { "{line.cut('.').0}" })
    .join("; ")
}

// Seats and outboxes

test "a guest who doesn't read is cut off, and the others aren't" {
  var party = party_of("ann bob")
  for _ in 0..1000 {
    _ = party.join("cy", none, seat_code.draw())
    party.leave("cy", now)
    expect party.take_outbox("bob").goodbye is none
  }

  outbox = party.take_outbox("ann")
  expect outbox.goodbye?.text == fell_behind and outbox.news.size <= max_outbox_size
}

test "a guest who was too far behind starts afresh on taking over their seat" {
  var party = Party.new()
  code = party.join("ann", none, seat_code.draw())
  for _ in 0..1000 { party.act("ann", :look, 0, now) }
  expect party.outboxes["ann"].goodbye is not none

  _ = party.join("ann", code, seat_code.draw())
  expect party.take_outbox("ann") == Outbox().plus(screen.lobby(1))
}

type Visitor = ann | bob | cy

test "whatever guests do, those in the party are the ones seated and here" (
  events: [(Visitor, Event)],
  seed: u64,
) {
  var party = party_of("ann bob cy")
  party.act("ann", :start(:hard), seed, now)

  var time = now
  for (visitor, event) in events {
    time += 1m
    name: Name = "{visitor.name}"
    is_member = party.outboxes.has(name)
    match event {
      :arrive => _ = party.join(name, copy party.codes.get(name), seat_code.draw()) catch _ {}
      :depart => if is_member { party.leave(name, time) }
      :act(move) => if is_member {
        _ = party.act(name, move, seed, time) catch _ {}
      }
    }

    if party.playing is some(current) {
      here = current.view(0).rows
        .filter(row => row.kind is :person and not row.is_away)
        .map(row => row.name)
      expect here.sorted() == party.outboxes.keys().sorted()
    }
  }
}

// Computers

test "someone who is alone plays a whole show with a computer, and then another" {
  var party = party_of("ann gran")
  expect party.deal_out([school_first, usual]) == """
      ann (you)        school  job  dog  house  baby  seaside
      gran (computer)  ?       ?    ?    ?      ?     ?
    Slots left: 10 of 10. Hints left: 2. Your turn: show PICTURE

    """

  party.enter("ann", "hint")
  expect party.enter("ann", "show school") == """

    ann shows school: the first day at school. It moves ann on.

    gran shows job: a new job, in a borrowed suit. It moves ann on.
      ann (you)        [school]  [job]  DOG  house  baby  seaside
      gran (computer)  ?         ?      ?    ?      ?     ?
    Slots left: 8 of 10. Hints left: 1. Your turn: show PICTURE

    """

  expect outline(party.enter("ann", "show dog"))
    == "ann shows dog; gran shows house; Slots left: 6 of 10"
  expect outline(party.enter("ann", "show baby"))
    == "ann shows baby; gran shows dance; Slots left: 4 of 10"

  last = party.enter("ann", "show seaside")
  expect outline(last) == "ann shows seaside; gran shows train; gran shows school"
  expect last.contains("It moves gran on.\n\nYOU WIN!") and last.contains("Your show, in 9 slides:")
  expect party.enter("ann", "start").contains("  gran (computer)  ?")
}

test "a computer goes by what it can see, though a peek would have served better" {
  (own, line) = each(
    (school_first, "look"),
    ("school dog house baby seaside job", "look"),
    (school_first, "hint dog"),
  )
  var party = party_of("ann gran")
  party.deal_out([own, usual])
  party.enter("ann", line)
  expect outline(party.enter("ann", "show school"))
    == "ann shows school; gran shows dog; Slots left: 8 of 10"
}

test "on a tie, a computer shows another guest's memory before its own" {
  var party = party_of("ann gran")
  party.deal_out(["school job seaside dog house baby", usual])
  party.enter("ann", "hint")
  expect outline(party.enter("ann", "show school")).starts_with("ann shows school; gran shows job;")
}

test "computers go by each other's hints, which come from the party's own" {
  var party = party_of("ann gran pop")
  expect party.deal_out([school_first, usual, "seaside baby dance train school job"])
    .contains("Slots left: 12 of 12. Hints left: 3.")
  expect party.enter("ann", "ask pop")
    .starts_with("\npop hints: \"I'll need seaside, then baby, then dance.\"\n")

  party.enter("ann", "hint")
  seen = party.enter("ann", "show school")
  expect outline(seen)
    == "ann shows school; gran shows seaside; pop shows baby; Slots left: 9 of 12"
  expect seen.contains("Hints left: 1.")

  expect party.enter("ann", "ask ann") == "No computer guest has that name.\n"
  expect party.enter("ann", "ask gran").starts_with("\ngran hints: ")
  expect party.enter("ann", "ask pop") == "There are no hints left.\n"
}

test "the turn passes by a computer whose story is complete, even if only guesses are left" {
  var party = party_of("ann gran bob")
  party.deal_out([usual, usual, "dog house baby dance train job"])
  party.leave("bob", now)
  expect outline(party.enter("ann", "show dog"))
    == "ann shows dog; gran shows house; Slots left: 6 of 8"
  expect outline(party.enter("ann", "show baby"))
    == "ann shows baby; gran shows dance; Slots left: 4 of 8"
  expect outline(party.enter("ann", "show train"))
    == "ann shows train; gran shows school; Slots left: 2 of 8"

  guess = party.enter("ann", "show dog")
  expect outline(guess) == "ann shows dog; Slots left: 1 of 8"
  expect guess.contains("nobody needed that next") and guess.ends_with("Your turn: show PICTURE\n")
  expect party.enter("ann", "show job").contains("YOU WIN!")
}

test "a computer can be dismissed from exactly a second after its invitation" {
  var party = party_of("ann gran")
  expect party.act("ann", :dismiss("gran"), 0, now + 1s - 1us) fails :just_invited("gran", 1)
  expect party.act("ann", :dismiss("gran"), 0, now + 1s) succeeds
}

// Deals that can be won

// Starts a show, and returns its plain model.
fn started(names: Str, level: Level, seed: u64) -> Model {
  var party = party_of(names)
  party.act("ann", :start(level), seed, now)
  model_of(party.playing else panic("no show"), party.guests, level, now)
}

// The first stories that these seeds draw fit their slots, but the computers' slides lose the show.
test "a party with computers isn't given a deal that they would lose whatever the people do" {
  (names, seed) = each(("ann gran pop", 33), ("ann gran bob", 1069))
  expect started(names, :hard, u64(seed)).can_be_won()
}

test "three guests can win each of thousands of hard deals, wherever the computers sit" {
  set_time_limit(120s)
  names = each(
    "ann gran pop",
    "gran ann pop",
    "gran pop ann",
    "ann bob gran",
    "ann gran bob",
    "gran ann bob",
  )
  for seed in 0..2000 { expect started(names, :hard, u64(seed)).can_be_won() }
}

test "a party of any size and seating can win its deal, at any level" (seed: u64, level: Level) {
  var rng = random.new(seed)
  others: List<Str> = ["bob", "cy", "di", "ed", "gran", "pop", "nan", "papa"]
  var names = rng.sample(others, 1 + rng.below(4))
  names.insert(rng.below(names.size + 1), "ann")
  expect started(names.join(" "), level, seed).can_be_won()
}

// The warning

// Plays the slides, and returns how many of the boards that follow them have the warning.
fn Party.warnings_after(edit self, slides: Str) -> Int {
  for name in @outboxes.keys() { _ = @take_outbox(name) }
  @play(slides)
  @outboxes.values().sum(outbox => outbox.news.count(warning))
}

// Three slides and two hints, after which ann has no secrets and bob has none.
fn all_face_up(bob: Str, spare: Size = 1) -> Party {
  var party = party_of("ann bob")
  party.deal_out([usual, bob], spare)
  expect party.warnings_after("dog house baby") == 0
  for name in ["ann", "bob"] { expect not party.enter(name, "hint").contains(warning) }
  party
}

const swapped = "dog house baby dance school train"

test "the warning comes when a story has more memories untold than there are slots left" {
  var party = party_of("ann bob")
  party.deal_out([usual, usual])
  expect party.warnings_after("job") == 0
  expect party.warnings_after("job") == 2
  expect party.take_outbox("ann").news == """

    bob shows job: a new job, in a borrowed suit. Polite silence: nobody needed that next.
      ann (you)  dog  house  baby  dance  train  school
      bob        ?    ?      ?     ?      ?      ?
    This show can't be won now, but you can play it out.
    Slots left: 5 of 7. Hints left: 2. Your turn: show PICTURE

    """
}

test "the warning is on every later board, but not in the finale or the next show" {
  var party = party_of("ann bob")
  party.deal_out([usual, usual])
  party.play("job job")
  expect party.enter("ann", "look").count(warning) == 1
  hinted = party.enter("ann", "hint")
  expect hinted.starts_with("\nann hints: ") and hinted.count(warning) == 1

  code = copy party.codes["bob"]
  party.leave("bob", now)
  expect party.take_outbox("ann").news.count(warning) == 1
  for _ in ["coming back", "taking over"] {
    _ = party.join("bob", code, seat_code.draw())
    expect party.take_outbox("bob").news.count(warning) == 1
  }

  expect party.take_outbox("ann").news.count(warning) == 1
  for slide in "dog house baby dance".words() { expect party.warnings_after(slide) == 2 }
  expect party.warnings_after("train") == 0
  expect party.take_outbox("ann").news.contains("OUT OF SLOTS")

  for board in [party.enter("ann", "start"), party.take_outbox("bob").news] {
    expect board.contains("Slots left") and not board.contains(warning)
  }
}

test "the warning comes when two stories each fit, but not together" {
  var party = all_face_up(swapped)
  expect party.warnings_after("dance job") == 0
  expect party.warnings_after("job") == 2
  expect party.take_outbox("bob").news.contains("{warning}Slots left: 2 of 8.")
}

test "a show that is won with its last slot never has the warning" {
  var party = all_face_up(swapped)
  expect party.warnings_after("dance job train school train") == 0
  expect party.take_outbox("ann").news.contains("YOU WIN!")
}

test "a slide that moves someone on can bring the warning" {
  (slide, warnings) = each(("dance", 2), ("job", 0))
  var party = all_face_up("dog house baby job dance train", spare: 0)
  expect party.warnings_after(slide) == warnings
  expect party.take_outbox("ann").news.contains("Slots left: 3 of 7.")
}

test "the story of a guest who is away counts for the warning" {
  var party = party_of("ann bob")
  party.deal_out([usual, "job house baby dance train school"])
  party.leave("bob", now)
  expect party.warnings_after("dog house") == 0
  expect party.enter("ann", "show baby").contains("{warning}Slots left: 5 of 8.")
}

test "a computer plays on in a lost show, and the one board that follows has the warning" {
  var party = party_of("ann gran")
  party.deal_out([usual, usual], spare: 0)
  seen = party.enter("ann", "show job")
  expect outline(seen) == "ann shows job; gran shows dog; Slots left: 4 of 6"
  expect seen.count(warning) == 1
}

// Both deals have seven slots, and dance loses only the first. A warning would tell ann which it
// is.
test "the warning waits while it would tell a secret, and comes with a hint or release that does" {
  (bob, is_lost) = each(
    ("dog house baby school dance train", true),
    ("dog house baby seaside train school", false),
  )
  var party = party_of("ann bob")
  party.deal_out([usual, bob], spare: 0)
  expect party.warnings_after("dog house baby dance") == 0
  expect party.enter("ann", "hint") == """

    ann hints: "I'll need train, then school."
      ann (you)  [dog]  [house]  [baby]  [dance]  TRAIN  SCHOOL
      bob        [dog]  [house]  [baby]  ?        ?      ?
    Slots left: 3 of 7. Hints left: 1. Your turn: show PICTURE

    """

  if each(true, false) {
    party.enter("bob", "hint")
  } else {
    party.leave("bob", now)
    party.act("ann", :release("bob"), 0, now + 2m)
  }

  expect party.take_outbox("ann").news.count(warning) == if is_lost { 1 } else { 0 }
}

test "wasted slides bring the warning while there are still slots for every memory" {
  var party = party_of("ann bob")
  party.deal_out([usual, "seaside job dog house school train"], spare: 2)
  expect party.warnings_after("baby baby") == 0
  expect party.warnings_after("baby") == 2
  expect party.take_outbox("ann").news.contains("{warning}Slots left: 8 of 11.")
}

test "the warning comes with the first slide that's wasted beyond this show's spare slots" {
  (spare, slots) = each((0, 7), (1, 8), (2, 9))
  var party = party_of("ann bob")
  party.deal_out([usual, "dog house baby job dance train"], spare)
  expect not party.enter("bob", "look").contains(warning)
  expect party.warnings_after("seaside ".repeat(spare)) == 0
  expect party.warnings_after("seaside") == 2
  expect party.take_outbox("bob").news.contains("{warning}Slots left: 6 of {slots}.")
}

// Releasing a guest who is here

// ann shows dog, and two minutes later she skips bob.
fn Party.skip_bob(edit self) {
  @enter("ann", "show dog")
  expect @enter("ann", "release bob", 2m) == not_waiting
  expect @enter("ann", "skip", 2m).starts_with("\nann skips bob's turn.\n")
}

fn bob_skipped() -> Party {
  var party = party_of("ann bob")
  party.deal_out([usual, "job house baby dance train school"])
  party.skip_bob()
  expect party.enter("ann", "show job", 2m).contains("It moves bob on.")
  party
}

test "a guest who was skipped is released once they've had the turn for two minutes again" {
  var party = bob_skipped()
  code = copy party.codes["bob"]
  party.enter("bob", "look", 220s)
  expect party.enter("ann", "release bob", 220s) == "Give bob 20 more seconds.\n"
  expect party.enter("ann", "release bob", 4m - 1us) == "Give bob 1 more second.\n"
  for time in [220s, 4m] {
    expect party.enter("bob", "release bob", time) == not_waiting
  }

  parting = party.act("ann", :release("bob"), 0, now + 4m) else panic("bob is here")
  expect parting.name == "bob" and parting.outbox.news == ""
  expect parting.outbox.goodbye?.text == released
  expect party.take_outbox("ann").news == """

    ann releases bob's seat.
      ann (you)   [dog]  house  baby  dance  train  school
      bob (away)  [job]  HOUSE  BABY  DANCE  TRAIN  SCHOOL
    Slots left: 6 of 8. Hints left: 2. Your turn: show PICTURE

    """

  expect party.join("bob", code, seat_code.draw()) fails :show_is_on
  party.play("house baby dance train school")
  rest = party.take_outbox("ann").news
  expect rest.contains("YOU WIN!") and not rest.contains(warning)
  expect party.enter("ann", "look").starts_with("Here now: ann.\n")
}

test "a skip doesn't count toward a release once the guest has shown a slide" {
  var party = bob_skipped()
  party.enter("bob", "show house", 2m)
  party.enter("ann", "show baby", 2m)
  expect party.enter("ann", "release bob", 4m) == not_waiting
  expect party.enter("ann", "skip", 4m).starts_with("\nann skips bob's turn.\n")
}

test "a guest who was skipped can't be released on another's turn, or in the next show" {
  var party = party_of("ann bob")
  party.deal_out([usual, usual])
  party.skip_bob()
  expect party.enter("ann", "release bob", 10m) == not_waiting
  for slide in "house baby dance train".words() {
    party.enter("ann", "show {slide}")
    party.enter("ann", "skip", 2m)
  }

  expect party.enter("ann", "show school").contains("YOU WIN!")
  party.enter("ann", "start")
  party.enter("ann", "show dog")
  expect party.enter("ann", "release bob", 2m) == not_waiting
}

test "a computer goes by a released guest's story, and then there's one board" {
  (line, news, slide) = each(
    ("release bob", "ann releases bob's seat.", "job"),
    ("skip", "ann skips bob's turn.", "dance"),
  )
  var party = party_of("ann bob gran")
  party.deal_out([usual, "job dance train school seaside dog", usual])
  party.skip_bob()
  party.enter("ann", "show baby", 2m)
  expect party.join("bob", copy party.codes["bob"], seat_code.draw()) is none

  seen = party.enter("ann", line, 4m)
  expect seen.starts_with("\n{news}\n\ngran shows {slide}: ")
  expect outline(seen) == "gran shows {slide}; Slots left: 6 of 10"
  expect seen.ends_with("Your turn: show PICTURE\n")
}

test "a computer's slides after a release can end the show, which frees the guest's name" {
  var party = party_of("ann bob gran")
  party.deal_out(["dog house baby", "job train", "dog house train"])
  party.skip_bob()
  party.enter("ann", "show baby", 2m)
  seen = party.enter("ann", "release bob", 4m)
  expect outline(seen) == "gran shows job; gran shows train" and seen.contains("YOU WIN!")
  expect party.codes.keys() == ["ann"]
}
