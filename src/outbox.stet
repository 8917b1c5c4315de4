// What a guest has yet to be sent.

// A player who falls further behind than this is disconnected.
pub const max_outbox_size = 32 << 10

// Why a connection has to give up its seat.
pub table Goodbye | text: Str {
  fell_behind     | "You fell too far behind. Goodbye.\n"
  taken_over      | "Your seat was taken back from another connection. Goodbye.\n"
  released        | "Your seat was released. Goodbye.\n"
}

// If there's a goodbye, it's sent after the news, and then the connection ends.
pub type Outbox { pub readonly news: Text = "", pub readonly goodbye: Goodbye? = none }
  claim @news.size <= max_outbox_size

pub fn Outbox.new() -> Outbox { Outbox {} }

pub fn Outbox.is_empty(self) -> Bool { @news.is_empty() and @goodbye is none }

pub fn Outbox.add(edit self, text: Str) {
  // Nothing is lost, and nobody is cut off, until they're 32 KB behind.
  claim if old @goodbye is none and (old @news).size + text.size <= 32 * 1024 {
    @news == old @news + text and @goodbye is none
  } else {
    self == (old self).ending_with(:fell_behind)
  }

  if @goodbye is not none { return }
  if @news.size + text.size > max_outbox_size { @goodbye = :fell_behind } else { @news.add(text) }
}

// `add`, for claims, which can't call a method that edits.
pub fn Outbox.plus(self, text: Str) -> Outbox {
  claim never panics

  var outbox = self
  outbox.add(text)
  outbox
}

pub fn Outbox.ending_with(self, goodbye: Goodbye) -> Outbox {
  // The unsent news still comes first, and a guest who was already cut off is told why.
  claim result.news == @news and result.goodbye == (@goodbye else goodbye)

  Outbox { news: @news, goodbye: @goodbye else goodbye }
}
