// Turns a player's line into a command.
import ./deal { Level }
import ./story { Picture }

const max_name_size = 12

// The name of a guest or a party. Others see it, so it can't hold anything that passes for a
// message.
pub type Name = Text where is_name(it)

fn is_name(text: Str) -> Bool {
  1 <= text.size <= max_name_size and text.bytes.all(byte => byte is 'a'..='z' | '0'..='9')
}

pub type Command = join(party: Name, guest: Name, code: Text?) | move(Move) | help | quit

// What a guest can ask of their party.
pub type Move =
  | start(Level)
  | show(Picture)
  | hint(Picture?)
  | skip
  | release(Text)
  | invite(Name)
  | dismiss(Text)
  | ask(Text)
  | look

pub type Mistake =
  | unknown_command
  | bad_join
  | confusing_name
  | bad_level
  | bad_picture
  | needs_name(command: Text)

pub Mistake is Shown {
  fn text(self) -> Text {
    match self {
      :unknown_command => "That isn't a command. Type help for the list."
      :confusing_name => "That name would be confusing. Pick another."
      :bad_level => "The levels are {Level.all.map(level => "{level.name}").join(", ")}."
      :bad_picture => "Name one picture: {story.names(Picture.all).join(", ")}."
      :needs_name(command) => "Type {command} NAME."
      :bad_join => "Type join PARTY NAME. Each is one word of up to {max_name_size} letters (a to z) or digits."
    }
  }
}

pub fn parse(line: [u8]) -> Command fails Mistake {
  match line.utf8_lossy().lower_ascii().words().list() {
    ["join", party, guest] => parse_join(party, guest, none)
    ["join", party, guest, code] => parse_join(party, guest, code)
    ["join", ..] => fail Mistake.bad_join
    ["start"] => :move(:start(:normal))
    ["start", level] => :move(:start(Level.from_name(level) else fail Mistake.bad_level))
    ["start", ..] => fail Mistake.bad_level
    ["show", picture] => :move(:show(parse_picture(picture)))
    ["hint"] => :move(:hint(none))
    ["hint", picture] => :move(:hint(parse_picture(picture)))
    ["show", ..] | ["hint", ..] => fail Mistake.bad_picture
    ["skip"] => :move(:skip)
    ["release", guest] => :move(:release(guest))
    ["invite", guest] if is_confusing(guest) => fail Mistake.confusing_name
    ["invite", guest] if is_name(guest) => :move(:invite(guest))
    ["dismiss", guest] => :move(:dismiss(guest))
    ["ask", guest] => :move(:ask(guest))
    [command, ..] if command is "release" | "invite" | "dismiss" | "ask" =>
      fail Mistake.needs_name(command)
    ["look"] => :move(:look)
    ["help"] => :help
    ["quit"] => :quit
    else => fail Mistake.unknown_command
  }
}

// Any word will do as a code, since only the party knows whether one is needed.
fn parse_join(party: Str, guest: Str, code: Str?) -> Command {
  if not (is_name(party) and is_name(guest)) { fail Mistake.bad_join }
  if is_confusing(guest) { fail Mistake.confusing_name }
  :join(party, guest, code)
}

// In an announcement these would pass for ordinary words, as in "It moves everyone on."
fn is_confusing(guest: Str) -> Bool {
  guest is "nobody" | "you" | "everyone" | "all" | "both" | "none"
}

fn parse_picture(word: Str) -> Picture { Picture.from_name(word) else fail Mistake.bad_picture }

expect parse("start") == :move(:start(:normal))
expect parse("start hard") == :move(:start(:hard))
expect parse("start soon") fails :bad_level
expect parse("Show DOG") == :move(:show(:dog))
expect parse("show dog baby") fails :bad_picture
expect parse("hint") == :move(:hint(none))
expect parse("hint cat") fails :bad_picture
expect parse("release Bob") == :move(:release("bob"))
expect parse("release") fails :needs_name("release")
expect parse("invite Gran") == :move(:invite("gran"))
expect parse("invite g-ma") fails :needs_name("invite")
expect parse("invite abcdefghijklm") fails :needs_name("invite")
expect parse("dismiss Gran") == :move(:dismiss("gran"))
expect parse("dismiss gran pop") fails :needs_name("dismiss")
expect parse("ask Gran") == :move(:ask("gran"))
expect parse("ask gran dog") fails :needs_name("ask")
expect parse("  JOIN Smith  Ann2 ") == :join("smith", "ann2", none)
expect parse("join smith ann ABCD1234") == :join("smith", "ann", "abcd1234")
expect parse("join smith you abcd1234") fails :confusing_name
expect parse("join smith everybody") == :join("smith", "everybody", none)
expect parse("join smith ann abcd 1234") fails :bad_join
expect parse("join smith") fails :bad_join
expect parse("join smith abcdefghijkl") == :join("smith", "abcdefghijkl", none)
expect parse("join smith abcdefghijklm") fails :bad_join
expect parse("join smith a\u{1b}[2j") fails :bad_join
expect parse([0xff, 0xfe]) fails :unknown_command
