// Turns a player's line into a command.

const max_name_size = 12

// The name of a guest or a party. Others see it, so it can't hold anything that passes for a
// message.
pub type Name = Text where is_name(it)

fn is_name(text: Str) -> Bool {
  1 <= text.size <= max_name_size and text.bytes.all(byte => byte is 'a'..='z' | '0'..='9')
}

pub type Command = join(party: Name, guest: Name) | quit

pub type Mistake = unknown_command | bad_join

pub Mistake is Shown {
  fn text(self) -> Text {
    match self {
      :unknown_command => "That isn't a command."
      :bad_join => "Type join PARTY NAME. Each is one word of up to {max_name_size} letters (a to z) or digits."
    }
  }
}

pub fn parse(line: [u8]) -> Command fails Mistake {
  match line.utf8_lossy().lower_ascii().words().list() {
    ["join", party, guest] if is_name(party) and is_name(guest) => :join(party, guest)
    ["join", ..] => fail Mistake.bad_join
    ["quit"] => :quit
    else => fail Mistake.unknown_command
  }
}

expect parse("  JOIN Smith  Ann2 ") == :join("smith", "ann2")
expect parse("join smith") fails :bad_join
expect parse("join smith abcdefghijkl") == :join("smith", "abcdefghijkl")
expect parse("join smith abcdefghijklm") fails :bad_join
expect parse("join smith a\u{1b}[2j") fails :bad_join
expect parse([0xff, 0xfe]) fails :unknown_command
