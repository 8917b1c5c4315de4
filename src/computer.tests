import ./game { Row }
import ./testing/notation { row_of }

// Each row is written as a board shows it, and the first is the computer's.
fn choice(rows: [Str]) -> Picture? {
  seen = rows.map(row => Row { name: "gran", cards: row_of(row) })
  choose(View { viewer: 0, rows: seen, turn: 0, slots: 10, slots_used: 1, hints_left: 1 })
}

const gran = "dog house baby dance train school"

test "it shows its own next memory if it can't see anyone else's" {
  expect choice([gran, "[school] ? ? ? ? ?"]) == :dog
  expect choice([gran, "[school] ? DOG HOUSE BABY ?"]) == :dog
  expect choice(["[dog] HOUSE baby", "[dog] ? ?"]) == :house
}

test "it holds its own memory back for a guest who will need it too" {
  expect choice([gran, "[school] JOB DOG ? ? ?"]) == :job
}

test "it shows its own memory first if that makes a shorter show" {
  expect choice([gran, "[school] HOUSE BABY ? ? ?"]) == :dog
}

test "a known run stops at a hidden memory, whatever is face up beyond it" {
  expect choice(["dog job", "JOB ? ?"]) == :dog
  expect choice(["dog job", "JOB ? DOG JOB"]) == :dog
  expect choice(["dog job", "JOB DOG JOB"]) == :job
}

test "a tie goes to a picture that isn't its own next, and then to the earliest in the list" {
  expect choice([gran, "[school] JOB SEASIDE ? ? ?"]) == :job
  expect choice(["school", "TRAIN"]) == :train
  expect choice(["school", "TRAIN", "BABY"]) == :baby

  // Its own next memory comes last even if another guest needs it too.
  expect choice(["school", "SCHOOL", "TRAIN"]) == :train
}

expect choice(["[dog]", "[dog] ? JOB"]) is none
