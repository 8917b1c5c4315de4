// Plays whole shows, and compares all that each person is sent with the plain model.
import random { Rng }
import server/scenarios { close, wait }
import ../deal { Level }
import ../game { Guest }
import ../main { with_server }
import ../model { Answer, Model }
import ../screen
import ../story { Picture }
import ../testing/client { after_code, expect_release, gather, receive, send, squeezed }
import ../testing/setup { model_of }
import ../testing/texts { taken_over }

with scenarios

// A line takes one or two milliseconds to arrive, which the model can't know. So each step comes at
// its own point within a second, and the time between two is never so near a whole number of
// seconds that this could change how it's rounded.
fn wait_for_step(step: Int) {
  micros = (Clock.monotonic() - MonotonicTime.distant_past()).micros()
  wait(1us * (5000 * step - micros).floor_mod(1_000_000))
}

// Starts a show, and expects each person's opening board. Nobody sees a computer's story, so the
// model's deal is drawn again from the server's seed.
fn start_model(names: [Str], computers: [Str], level: Level) -> Model {
  var codes = Map<Text, Text>()
  for name in names {
    if computers.has(name) {
      _ = send("ann", "invite {name}\n")
    } else {
      codes[name] = gather([name])[name]
    }
  }

  people = codes.keys()
  for name in people { _ = receive(name) }
  wait_for_step(0)
  now = Clock.monotonic()
  boards = Map.of(
    people,
    name => (name, send(name, if name == "ann" { "start {level.name}\n" } else { "" })),
  )
  seed = Random.bytes.calls.last()?.result?.le64(0) else panic("no seed")
  seated = names.map(name => Guest {
    name,
    kind: if computers.has(name) { :computer(now) } else { :person },
  })

  var model = model_of(game.begin(seated, level, seed, now), seated, level, now)
  for edit guest in model.guests {
    if not guest.is_computer { guest.code = codes[guest.name] }
  }

  for seat, name in names {
    if boards.get(name) is some(board) {
      expect squeezed(board) == squeezed(screen.opening("ann", level) + model.board(seat))
    }
  }

  model
}

// Chooses a line for a guest to type, and plays it on the model. One person always stays.
fn choose_line(edit model: Model, edit rng: Rng, seat: Int) -> (Text, Answer) {
  guest = copy model.guests[seat]
  way_back = "join smith {guest.name} {guest.code}"
  if not guest.is_here { return (way_back, model.come_back(seat)) }

  picture = Picture.all[rng.below(8)]
  needed = guest.memories.get(guest.told) else picture
  other = rng.below(model.guests.size)

  // Releasing a guest who is here takes a skip and two long waits, which chance would seldom bring.
  if seat != model.turn and Clock.monotonic() - model.turn_began > 1m and rng.chance(0.5) {
    holder = model.turn
    if rng.chance(0.5) { return ("skip", model.skip(seat)) }
    return ("release {model.guests[holder].name}", model.release(seat, holder))
  }

  match rng.below(35) {
    0 if model.guests.count(each => each.is_here and not each.is_computer) > 1 =>
      ("quit", model.leave(seat))
    1 => ("hint", model.hint(seat, none))
    2 | 3 | 4 => ("hint {picture.name}", model.hint(seat, picture))
    5 => ("show {picture.name}", model.show(seat, picture))
    6 => ("look", :reply(model.board(seat)))
    7 => ("start", :reply("That party is in the middle of a show."))
    8 => ("join smith zed", :reply("You're already in a party."))
    9 => ("say I need a dog", :reply("That isn't a command. Type help for the list."))
    10 => ("help", :reply(screen.help()))
    11 => (way_back, model.take_over(seat))
    12..=14 => ("skip", model.skip(seat))
    15..=18 => {
      absent = model.guests.find_where(each => not each.is_here and not each.is_released) else other
      ("release {model.guests[absent].name}", model.release(seat, absent))
    }
    19..=21 => ("ask {model.guests[other].name}", model.ask(other))
    else => ("show {needed.name}", model.show(seat, needed))
  }
}

fn follow_model(names: [Str], computers: [Str], seed: u32) {
  with_server(() => {
    var rng = random.new(seed)
    var model = start_model(names, computers, Level.all[rng.below(3)])
    var connections = names.map(name => "{name}"), step = 0
    while not model.is_over() {
      if rng.chance(if model.guests[model.turn].is_skipped { 0.8 } else { 0.15 }) {
        wait(1s * rng.below(150))

        // The model has no limit on silence, so everyone types a blank line.
        for seat, guest in model.guests {
          if guest.is_here and not guest.is_computer { expect send(connections[seat], "\n") == "" }
        }
      }

      actor = if rng.chance(0.4) { model.turn } else { rng.below(names.size) }
      if model.guests[actor].is_computer { continue }

      were_here = model.guests.map(guest => guest.is_here)
      spare = "{connections[actor]}2"
      _ = receive(spare)  // the welcome
      step += 1
      wait_for_step(step)
      (line, answer) = choose_line(edit model, edit rng, actor)
      is_new_connection = line.ends_with(model.guests[actor].code)
      var reply = send(if is_new_connection { spare } else { connections[actor] }, "{line}\n")
      if is_new_connection {
        if were_here[actor] {
          expect receive(connections[actor]) == taken_over
        } else if answer is :news(_) {
          expect reply.starts_with("To get this seat back, type: {line}\n")
          reply = after_code(reply)
        }

        close(replace(edit connections[actor], spare))
      } else {
        close(spare)
      }

      if line == "quit" { expect reply == "" }
      for seat, guest in model.guests {
        if guest.is_computer { continue }
        if guest.is_released and were_here[seat] { expect_release(connections[seat]) }
        if not guest.is_here and (seat != actor or line == "quit") { continue }
        seen = squeezed(if seat == actor { reply } else { receive(connections[seat]) })
        match answer {
          :reply(text) => expect seen == if seat == actor { squeezed(text) } else { [] }
          :news(text) if model.is_over() => {
            news = squeezed(text)
            expect seen[..news.size] == news
            expect seen[news.size].starts_with(
              if model.is_won() { "YOU WIN!" } else { "OUT OF SLOTS." }
            )
          }
          :news(text) => expect seen == squeezed("{text}\n{model.board(seat)}")
        }
      }
    }
  })
}

test "all through a show, each guest is sent just what a plain model says" (seed: u32) {
  all_names: List<Str> = ["ann", "bob", "cy", "di", "ed"]
  follow_model(all_names[..each(2..=5)], [], seed)
}

test "with computers too, each person is sent just what the plain model says" (seed: u32) {
  names = each("ann gran", "ann gran bob", "ann bob gran pop cy", "ann gran pop nan bob")
  follow_model(names.words().list(), ["gran", "pop", "nan"], seed)
}
