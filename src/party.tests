// Shows with computer guests, on deals that are chosen by hand.
import ./command
import ./story { Picture }

const now = MonotonicTime.distant_past()
const gran = "dog house baby dance train school"
const ann = "school job dog house baby seaside"

// Returns all that the guest is then sent, or their refusal.
fn Party.enter(edit self, name: Name, line: Str) -> ignorable Text {
  :move(move) = command.parse(line) else panic("not a move")
  _ = @take_outbox(name)
  @act(name, move, 0, now) catch refusal { return "{refusal}\n" }
  @take_outbox(name).text
}

fn ann_and_gran() -> Party {
  var party = Party.new()
  _ = party.join("ann", none, seat_code.draw())
  party.enter("ann", "invite gran")
  party
}

// Starts a show of two or three guests at the normal level, and returns ann's board.
fn Party.deal_out(edit self, stories: [Str]) -> ignorable Text {
  pictures = stories.map(each => each.words().filter_map(word => Picture.from_name(word)))
  @playing = game.new(@guests, deal.of(pictures, 1) else panic("the deal fits"), now)
  @enter("ann", "look")
}

// The slides and the boards' last lines, in order, as in "ann shows dog; Slots left: 9 of 10...".
fn outline(text: Str) -> Text {
  text.lines()
    .filter(line => line.contains(" shows ") or line.starts_with("Slots left"))
    .map(line => if line.contains(" shows ") { "{line.cut(':').0}" } else { "{line.cut('.').0}" })
    .join("; ")
}

test "someone who is alone plays a whole show with a computer, and then another" {
  var party = ann_and_gran()
  expect party.deal_out([ann, gran]) == """
      ann (you)        school  job  dog  house  baby  seaside
      gran (computer)  ?       ?    ?    ?      ?     ?
    Slots left: 10 of 10. Hints left: 2. Your turn: show PICTURE

    """

  party.enter("ann", "hint")
  expect party.enter("ann", "show school") == """

    ann shows school: the first day at school. It moves ann on.

    gran shows job: a new job, in a borrowed suit. It moves ann on.
      ann (you)        [school]  [job]  DOG  house  baby  seaside
      gran (computer)  ?         ?      ?    ?      ?     ?
    Slots left: 8 of 10. Hints left: 1. Your turn: show PICTURE

    """

  expect outline(party.enter("ann", "show dog"))
    == "ann shows dog; gran shows house; Slots left: 6 of 10"
  expect outline(party.enter("ann", "show baby"))
    == "ann shows baby; gran shows dance; Slots left: 4 of 10"

  last = party.enter("ann", "show seaside")
  expect outline(last) == "ann shows seaside; gran shows train; gran shows school"
  expect last.contains("It moves gran on.\n\nYOU WIN!") and last.contains("Your show, in 9 slides:")
  expect party.enter("ann", "start").contains("  gran (computer)  ?")
}

test "a computer goes by what it can see, though a peek would have served better" {
  (own, line) =
    each((ann, "look"), ("school dog house baby seaside job", "look"), (ann, "hint dog"))
  var party = ann_and_gran()
  party.deal_out([own, gran])
  party.enter("ann", line)
  expect outline(party.enter("ann", "show school"))
    == "ann shows school; gran shows dog; Slots left: 8 of 10"
}

test "on a tie, a computer shows another guest's memory before its own" {
  var party = ann_and_gran()
  party.deal_out(["school job seaside dog house baby", gran])
  party.enter("ann", "hint")
  expect outline(party.enter("ann", "show school")).starts_with("ann shows school; gran shows job;")
}

test "computers go by each other's hints, which come from the party's own" {
  var party = ann_and_gran()
  party.enter("ann", "invite pop")
  expect party.deal_out([ann, gran, "seaside baby dance train school job"])
    .contains("Slots left: 12 of 12. Hints left: 3.")
  expect party.enter("ann", "ask pop")
    .starts_with("\npop hints: \"I'll need seaside, then baby, then dance.\"\n")

  party.enter("ann", "hint")
  seen = party.enter("ann", "show school")
  expect outline(seen)
    == "ann shows school; gran shows seaside; pop shows baby; Slots left: 9 of 12"
  expect seen.contains("Hints left: 1.")

  expect party.enter("ann", "ask ann") == "No computer guest has that name.\n"
  expect party.enter("ann", "ask gran").starts_with("\ngran hints: ")
  expect party.enter("ann", "ask pop") == "There are no hints left.\n"
}

test "the turn passes by a computer whose story is complete, even if only guesses are left" {
  var party = ann_and_gran()
  _ = party.join("bob", none, seat_code.draw())
  party.deal_out([gran, gran, "dog house baby dance train job"])
  party.leave("bob", now)
  expect outline(party.enter("ann", "show dog"))
    == "ann shows dog; gran shows house; Slots left: 6 of 8"
  expect outline(party.enter("ann", "show baby"))
    == "ann shows baby; gran shows dance; Slots left: 4 of 8"
  expect outline(party.enter("ann", "show train"))
    == "ann shows train; gran shows school; Slots left: 2 of 8"

  guess = party.enter("ann", "show dog")
  expect outline(guess) == "ann shows dog; Slots left: 1 of 8"
  expect guess.contains("nobody needed that next") and guess.ends_with("Your turn: show PICTURE\n")
  expect party.enter("ann", "show job").contains("YOU WIN!")
}

test "a computer can be dismissed from exactly a second after its invitation" {
  var party = ann_and_gran()
  expect party.act("ann", :dismiss("gran"), 0, now + 1s - 1us) fails :too_soon("gran", 1)
  expect party.act("ann", :dismiss("gran"), 0, now + 1s) succeeds
}
