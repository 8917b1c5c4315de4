// Lets a test write pictures, deals and a board's rows as words.
import ../deal { Deal }
import ../game { Card }
import ../story { Picture }

pub fn picture(word: Str) -> Picture { Picture.from_name(word) else panic("{word} is no picture") }

pub fn pictures(words: Str) -> List<Picture> { words.words().map(picture) }

// For two or three guests, the hard level has no spare slot, and the normal level has one.
pub fn deal_of(stories: [Str], spare: Size) -> Deal {
  deal.of(stories.map(pictures), spare) else panic("the deal fits")
}

// Reads a row as a board shows it, such as "[dog] JOB baby ?".
pub fn row_of(words: Str) -> List<Card> { words.words().map(card) }

fn card(word: Str) -> Card {
  if word == "?" { return :hidden }
  memory = picture(word.trim_chars(ascii_set("[]")).lower_ascii())
  if word.starts_with("[") { return :told(memory) }
  if word == memory.name { :own(memory) } else { :face_up(memory) }
}
