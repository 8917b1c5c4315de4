// What players are told, for the tests that expect it. It's written out here, and not taken from
// the server's code, so that a change to the wording fails a test.
pub const lobby = "Type start (or start easy, or start hard) when everyone is here.\n"

pub const lone_lobby =
  "Waiting for more guests. Type invite NAME for a computer guest, or help for the rules.\n"

pub const warning = "This show can't be won now, but you can play it out.\n"
pub const not_waiting = "Nobody by that name is waiting to come back.\n"

pub const released = "Your seat was released. Goodbye.\n"
pub const taken_over = "Your seat was taken back from another connection. Goodbye.\n"
pub const fell_behind = "You fell too far behind. Goodbye.\n"
