import ./testing/notation { deal_of }

test "a board shows each kind of card, and whose turn it is" {
  rows: List<game.Row> = [
    game.Row { name: "ann", cards: [:told(:dog), :face_up(:job), :own(:baby)] },
    game.Row { name: "bob", cards: [:hidden, :face_up(:seaside), :hidden] },
    game.Row { name: "cy", is_away: true, cards: [:told(:dog), :face_up(:job), :face_up(:train)] },
    game.Row { name: "di", kind: :computer(Clock.monotonic()), cards: [:hidden, :hidden, :hidden] },
  ]
  expect board(View { viewer: 0, rows, turn: 1, slots: 7, slots_used: 1, hints_left: 2 }) == """
      ann (you)      [dog]  JOB      baby
      bob            ?      SEASIDE  ?
      cy (away)      [dog]  JOB      TRAIN
      di (computer)  ?      ?        ?
    Slots left: 6 of 7. Hints left: 2. It's bob's turn.

    """
}

expect slide("ann", :dog, ["ann", "bob", "cy"]).ends_with("It moves ann, bob and cy on.\n")

fn ending_after(slides: [Picture], is_won: Bool) -> Ending {
  dealt = deal_of(["school job dog", "job dog baby"], 1)
  Ending { is_won, names: ["ann", "bob"], deal: dealt, slides }
}

test "a lost show is lined up against the shortest, with what was left untold" {
  expect finale(ending_after([:job, :school, :train, :job, :dog], false)) == """

    OUT OF SLOTS. The band strikes up, with memories still untold:
      bob: baby

    Your show, in 5 slides:
          slide   |  ann     bob
       1  job     |  .       job
       2  school  |  school  .
       3  train   |  .       .
       4  job     |  job     .
       5  dog     |  dog     dog

    The shortest show, in 4 slides:
          slide   |  ann     bob
       1  school  |  school  .
       2  job     |  job     job
       3  dog     |  dog     dog
       4  baby    |  .       baby


    """
}

test "a win says how close it came to the shortest" {
  expect verdict(ending_after([:school, :job, :dog, :baby], true))
    .ends_with("No show could have been shorter.\n")
  expect verdict(ending_after([:job, :school, :job, :dog, :baby], true))
    .ends_with("1 slide more than the shortest.\n")
}

// Words that a reader takes to mean some of the guests, or none of them.
const pronouns: List<Text> = "i me you he him she her we us they them all both none nobody somebody someone anybody anyone everybody everyone".words()
  .map(word => "{word}")

// The words of a board, and of a slide's announcement whoever it moves.
fn words_of_play() -> List<Text> {
  names: List<Name> = ["ann", "bob", "cy"]
  rows = names.map(name => game.Row { name, is_away: name == "cy", cards: [] })
  var text = hint("ann", [:dog, :job])
  for count in 0..=3 { text.add(slide("ann", :dog, names[..count])) }
  for turn in 0..2 {
    text.add(board(View { viewer: 0, rows, turn, slots: 7, slots_used: 1, hints_left: 2 }))
  }

  text.lower_ascii().split_in(ascii_set(" \n.,:!()\"")).map(word => "{word}")
}

test "a word from the game is free as a guest's name, unless the game uses it to mean people" {
  words = words_of_play().filter(word => not word.is_empty() and not word.contains("'"))
  refused = words.filter(word => {
    _ = command.parse("join smith {word}") catch _ { return true }
    false
  })

  expect refused == words.filter(word => pronouns.has(word))
}
