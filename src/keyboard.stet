// Keeps a key whole when a slow connection delivers it in pieces.
//
// An arrow is sent as Esc, [ and a letter. term_ui waits only 50 ms after an Esc, and would then
// read the rest as keys of their own. So it isn't given the front of a key until the rest has come.
import screen_io { ScreenIo }
import tasks
import extra/tui

const longest_gap = 500ms

// The bytes that may be the front of a key, and when to stop waiting for the rest.
pub type Unfinished { bytes: List<u8> = [], due: MonotonicTime = MonotonicTime.distant_past() }

pub shared port Held = Unfinished { size, time_left, add, release }

pub fn Unfinished.new() -> Unfinished { Unfinished {} }

fn Unfinished.size(self) -> Size { @bytes.size }

fn Unfinished.time_left(self, now: MonotonicTime) -> Duration {
  if @bytes.is_empty() { forever } else { @due - now }
}

// Returns the bytes of the keys that are now whole.
fn Unfinished.add(edit self, more: [u8], now: MonotonicTime) -> List<u8> {
  @bytes.extend(more)
  @due = now + longest_gap
  rest = @bytes.split_off(end_of_whole_keys(@bytes))
  replace(edit @bytes, rest)
}

fn Unfinished.release(edit self) -> List<u8> { replace(edit @bytes, []) }

fn end_of_whole_keys(bytes: [u8]) -> Size {
  var parser = tui.InputParser.new(bytes.size), end: Size = 0
  for at, byte in bytes {
    parser.push([byte])
    while parser.next() is not none {}
    if not parser.is_waiting() { end = at + 1 }
  }

  end
}

pub data WholeKeys {}

pub WholeKeys is ScreenIo {
  forward size, palette, is_full_screen, hold, release, draw, write, wait_for_resize, suspend

  // term_ui cuts this short for each of its timers, so what's held outlasts the call.
  fn read(self, max_bytes: Size) -> ScreenIo.read {
    loop {
      room = max_bytes - Held.size()
      if room <= 0 { return :bytes(Held.release()) }  // No key is this long.
      time_left = Held.time_left(Clock.monotonic())

      // The rest may have come in time, while the program was solving, so it gets one last look.
      is_last_look = time_left <= 0s
      answer = if is_last_look {
        tasks.uncanceled(1ms, () => ScreenIo.read(room))
      } else {
        tasks.limit_waits(time_left, () => ScreenIo.read(room))
      }

      match answer {
        :bytes(more) => {
          keys = Held.add(more, Clock.monotonic())
          if not keys.is_empty() { return :bytes(keys) }
        }
        :timed_out if is_last_look => return :bytes(Held.release())
        :timed_out if not tasks.is_canceled() => {}
        else => return answer
      }
    }
  }
}
