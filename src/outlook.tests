import ./testing/notation { pictures, row_of }

// Each row is written as the other guests' boards show it.
fn looks_lost(rows: [Str], shown: Str, slots_left: Size, spare: Size = 2) -> Bool {
  stories = rows.map(row_of).map(cards => Known {
    told: cards.filter_map(card => if card is :told(memory) { some(memory) } else { none }),
    untold: cards
      .filter(card => card is not :told(_))
      .map(card => if card is :face_up(memory) { some(memory) } else { none }),
  })

  slides = pictures(shown)
  is_hopeless(stories, slides, slides.size + slots_left, spare)
}

fn fewest_slots_left(rows: [Str], shown: Str) -> Int {
  var left: Size = 0
  while looks_lost(rows, shown, left) { left += 1 }
  left
}

test "each secret needs a slot, which others may share" {
  expect fewest_slots_left(["? ? ? ? ? ?", "? ? ? ? ? ?"], "") == 6
  expect fewest_slots_left(["[dog] ? ?", "? ? ?"], "dog") == 3
}

test "memories that are face up have to fit together, with any secrets between them" {
  expect fewest_slots_left(["TRAIN SCHOOL", "SCHOOL TRAIN"], "") == 3
  expect fewest_slots_left(["DOG ? ?", "? ? JOB"], "") == 3
  expect fewest_slots_left(["DOG ? ?", "JOB ? ?"], "") == 4
}

test "a secret isn't a picture that is told or face up elsewhere in its story" {
  expect fewest_slots_left(["[job] ?", "[job] DOG"], "job") == 1
  expect fewest_slots_left(["[dog] [job] ?", "[job] DOG"], "dog job") == 2
  expect fewest_slots_left(["? DOG", "DOG ?"], "") == 3
}

test "a next secret isn't a picture that has been shown since its story last moved" {
  expect fewest_slots_left(["[job] ?", "[job] [baby] DOG"], "job dog baby") == 2
  expect fewest_slots_left(["[job] ?", "[job] [baby] DOG"], "dog job baby") == 1
  expect fewest_slots_left(["[job] ? ?", "[job] [baby] HOUSE DOG"], "job dog baby") == 2
}

test "secrets can't share a slide if there's no picture that both could be" {
  rows: List<Str> = ["[school] [seaside] [job] [dog] ?", "[house] [baby] [dance] [train] ?"]
  expect fewest_slots_left(rows, "house baby dance school seaside job dog train") == 2
}

test "a show is lost once more slides have moved nobody than it has spare" {
  guests = each(2..=5)
  spare = each(0..=3)
  rows: List<Str> = List.filled(guests, "? ? ? ? ? ?")
  expect not looks_lost(rows, "dog ".repeat(spare), 9, spare)
  expect looks_lost(rows, "dog ".repeat(spare + 1), 9, spare)
}

test "a slide that could have been shared is wasted too" {
  rows: List<Str> = ["[dog] [house] [baby] ? ? ?", "[job] [dog] [house] [baby] ? ?"]
  expect not looks_lost(rows, "dog house job dog house baby", 9)
  expect looks_lost(rows, "dog house baby job dog house baby", 9)
}
