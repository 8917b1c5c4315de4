// Deals the stories, and decides how many slots they get.
import random { Rng }
import ./shortest { is_shortest }
import ./story { Picture, Story }

pub const min_guests = 2
pub const max_guests = 5
const story_size = 6

// A lone guest has nobody to share a picture with.
pub type GuestCount = Int where min_guests <= it <= max_guests

pub table Level | leeway: Int {
  easy          | 1
  normal        | 0
  hard          | -1
}

// How many slots there are beyond the shortest show. More guests means more that's hidden.
fn spare_slots(level: Level, guests: GuestCount) -> Size { guests / 2 + level.leeway }

pub type Deal {
  pub readonly stories: List<Story>,
  pub readonly shortest: List<Picture>,
  pub readonly slots: Size,
}
  claim is_shortest(@shortest, @stories)

  // The stories fit into the slots, but not without sharing pictures. With computers choosing some
  // of the slides, that doesn't make the deal winnable, which winnable.stet sees to.
  claim @shortest.size <= @slots < @stories.sum(each => each.size)

  // Everyone knows this, so the warning may go by it.
  claim every memories in @stories { has_no_repeat(memories) }

// This is no secret, since it follows from the level and the number of guests.
pub fn Deal.spare(self) -> Size { @slots - @shortest.size }

pub spec fn has_no_repeat(memories: [Picture]) -> Bool {
  every j in 0..memories.size {
    every i in 0..j { memories[i] != memories[j] }
  }
}

// Returns none if so many slots would let the stories be shown separately.
pub fn of(take stories: List<Story>, spare: Size) -> Deal? {
  proved require every memories in stories { has_no_repeat(memories) }
  claim if result is some(deal) {
    deal.stories == stories and deal.slots == deal.shortest.size + spare
  }

  show = shortest.show_for(stories)
  slots = show.size + spare
  if slots >= stories.sum(each => each.size) { return none }
  Deal { stories, shortest: show, slots }
}

spec fn is_six_different(memories: [Picture]) -> Bool {
  memories.size == 6 and every j in 0..6 {
    every i in 0..j { memories[i] != memories[j] }
  }
}

pub spec fn is_drawn_for(dealt: Deal, guests: Int, level: Level) -> Bool {
  dealt.stories.size == guests
    and every memories in dealt.stories { is_six_different(memories) }
    and dealt.slots - dealt.shortest.size
      == (if guests <= 3 { 1 } else { 2 }) + match level {
        :easy => 1
        :normal => 0
        :hard => -1
      }
}

pub fn draw(edit rng: Rng, guests: GuestCount, level: Level) -> Deal {
  claim is_drawn_for(result, guests, level)

  // Only two guests often need another try, and at worst about every other one succeeds.
  loop {
    var stories = List<Story>()
    for _ in 0..guests { stories.push(rng.sample(Picture.all, story_size)) }
    if of(stories, spare_slots(level, guests)) is some(deal) { return deal }
  }
}

test "a deal that needs no sharing is refused" {
  stories: List<Story> = [[:school, :dog], [:dog, :job]]
  expect of(stories, 0)?.slots == 3
  expect of(stories, 1) is none
}

test "each guest gets six different memories, and the level sets the spare slots" {
  guests = each(2..=5)
  (level, spare) =
    each((Level.easy, [2, 2, 3, 3]), (Level.normal, [1, 1, 2, 2]), (Level.hard, [0, 0, 1, 1]))
  var rng = random.new(u64(each(0..5)))
  deal = draw(edit rng, guests, level)
  expect deal.stories.all(memories => memories.size == 6 and Set.of(memories).size == 6)
  expect deal.slots == deal.shortest.size + spare[guests - 2]
  expect deal.slots < 6 * guests
}
