fn picture(word: Str) -> Picture? { Picture.from_name(word.lower_ascii()) }

// Each row is written as the other guests' boards show it.
fn fewest_slots_left(rows: [Str], shown: Str) -> Size {
  stories = rows.map(row => Known {
    told: row.words()
      .filter(word => word.starts_with("["))
      .filter_map(word => { picture(word.trim_chars(ascii_set("[]"))) }),
    untold: row.words().filter(word => not word.starts_with("[")).map(picture),
  })

  slides = shown.words().filter_map(picture)
  var left: Size = 0
  while is_hopeless(stories, slides, slides.size + left) { left += 1 }
  left
}

test "each secret needs a slot, which others may share" {
  expect fewest_slots_left(["? ? ? ? ? ?", "? ? ? ? ? ?"], "") == 6
  expect fewest_slots_left(["[dog] ? ?", "? ? ?"], "dog") == 3
}

test "memories that are face up have to fit together, with any secrets between them" {
  expect fewest_slots_left(["TRAIN SCHOOL", "SCHOOL TRAIN"], "") == 3
  expect fewest_slots_left(["DOG ? ?", "? ? JOB"], "") == 3
  expect fewest_slots_left(["DOG ? ?", "JOB ? ?"], "") == 4
}

test "a secret isn't a picture that is told or face up elsewhere in its story" {
  expect fewest_slots_left(["[job] ?", "[job] DOG"], "job") == 1
  expect fewest_slots_left(["[dog] [job] ?", "[job] DOG"], "dog job") == 2
  expect fewest_slots_left(["? DOG", "DOG ?"], "") == 3
}

test "a next secret isn't a picture that has been shown since its story last moved" {
  expect fewest_slots_left(["[job] ?", "[job] [baby] DOG"], "job dog baby") == 2
  expect fewest_slots_left(["[job] ?", "[job] [baby] DOG"], "dog job baby") == 1
  expect fewest_slots_left(["[job] ? ?", "[job] [baby] HOUSE DOG"], "job dog baby") == 2
}

test "secrets can't share a slide if there's no picture that both could be" {
  rows: List<Str> = ["[school] [seaside] [job] [dog] ?", "[house] [baby] [dance] [train] ?"]
  expect fewest_slots_left(rows, "house baby dance school seaside job dog train") == 2
}
