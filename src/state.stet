// All that a session remembers from one key to the next.
import ./saver { Saver }
import ./workshop { Workshop }

// What the last line tells the setter, until her next key. A notice that the program looks back at
// has a case of its own.
pub type Notice = stopped_choosing | still_looking | message(Text)

pub fn Notice.words(self) -> Str {
  match self {
    :stopped_choosing => "Stopped, with no starting cells added."
    :still_looking => "Still looking for a change to suggest."
    :message(text) => text
  }
}

pub data App {
  shop: Workshop,
  saver: Saver,
  // The hint that's on show, or none while the setter is drawing.
  shown_hint: Size? = none,
  is_help_open: Bool = false,
  notice: Notice? = none,
}

pub fn App.tell(edit self, take message: Text) { @notice = :message(message) }
