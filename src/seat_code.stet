// The code that gets a guest their seat back.
import clock { random_id }

const code_size = 8
const radix = 36  // the digits, and the letters a to z

// It's in lower case, as a player's line is once it has been parsed.
pub type Code = Text where it.size == code_size

pub fn draw() -> Code {
  // Nobody can foresee a code, since it's fresh from the system, and any of the 36^8 may come up.
  claim any random_id(limit) returned number {
    limit == 2_821_109_907_456 and result == number.to_radix(36, 8)
  }

  random_id(radix.pow(code_size)).to_radix(radix, code_size)
}

test "codes don't repeat, and each place can hold any letter or digit" {
  codes = List.filled_by(2000, _ => draw())
  expect Set.of(codes).size == 2000
  for at in 0..8 {
    expect Set.of(codes.map(code => code[at]))
      == Set.of("abcdefghijklmnopqrstuvwxyz0123456789".bytes)
  }
}
