// These tests send keys in pieces to the real main, on a fake terminal.
import ./folders { put_file, saved }
import ./main { is_showing, run_main, screen_text, session_beside }

with main

test "a key that comes in two pieces leaves the drawing alone" {
  run_as_written()
  put_file("drawing.txt", "@.#\n..#\n")
  key = each("\x1b[C", "\x1b[D", "\x1b[A", "\x1b[B", "\x1b[H", "\x1b[F", "\x1b[3~")
  (cut, gap) = (each(1, 2), each(60ms, 300ms))
  Stdin.after(1s, key[..cut])
  Stdin.after(1s + gap, key[cut..])
  Stdin.after(3s, "u")
  Stdin.after(4s, "q")
  expect run_main() == 0 and saved() == "@.#\n..#\n" and is_showing("Nothing to undo.")
}

test "Esc alone leaves the hints, and a later [ crops" {
  run_as_written()
  put_file("drawing.txt", "@.#\n..#\n")
  Stdin.after(500ms, each("l", "t"))
  Stdin.after(1s, "\x1b")
  Stdin.after(1s + each(600ms, 1s), "[")
  Stdin.after(3s, "q")
  expect run_main() == 0 and saved() == "@.\n..\n"
}

test "a second Esc, pressed while the first is waited on, still leaves the hints" {
  run_as_written()
  put_file("drawing.txt", "@.#\n..#\n")
  Stdin.after(500ms, "t")
  for press in 0..each(2, 3) { Stdin.after(1s + 200ms * press, "\x1b") }
  Stdin.after(3s, "[q")
  expect run_main() == 0 and saved() == "@.\n..\n"
}

test "Esc and a letter within half a second are one Alt key, which does nothing" {
  run_as_written()
  put_file("drawing.txt", "@.#\n..#\n")
  Stdin.after(1s, "\x1b")
  Stdin.after(1.2s, "C")
  Stdin.after(2.2s, "u")
  Stdin.after(3s, "t\x1b")
  Stdin.after(3.2s, "l")
  code = session_beside(:quit, () => {
    _ = tasks.sleep(2.5s)
    expect is_showing("Nothing to undo.")
    _ = tasks.sleep(1.7s)
    expect is_showing("HINT 1 OF")
  })

  expect code == 0 and saved() == "@.#\n..#\n"
}

test "waiting for the rest of a key holds up neither the keys before it nor their save" {
  run_as_written()
  Stdin.after(1s, " \x1b")
  code = session_beside(:quit, () => {
    _ = tasks.sleep(1.3s)
    expect saved() == "#..\n...\n"
  })

  expect code == 0
}

const terminal_keys: List<Text> = [
  " ",
  "t",
  "l",
  "é",
  "\x1b",
  "\x1bC",
  "\x1b[A",
  "\x1b[B",
  "\x1b[C",
  "\x1b[D",
  "\x1bOC",
  "\x1bOH",
  "\x1b[1;2C",
  "\x1b[1;2B",
  "\x1b[H",
  "\x1b[F",
  "\x1b[3~",
  "\x1b\x1b[C",
  "\x1bOS",
  "\x1b[[C",
  "\x1b[<0;5;5M",
  "\x1b[M CC",
  "\x1b[200~[ C\x1b[201~",
]

type Gap = Int where 0 <= it <= 500

// A key, and the milliseconds between each of its bytes and the next.
data SlowKey { choice: u8, gaps: [Gap; 3] }

// Returns the drawing and the screen that a session is left with.
fn outcome_of(keys: [SlowKey], is_split: Bool) -> (Text, Text) {
  put_file("drawing.txt", "@.#.\n.#..\n..#x\n")
  Stdout.out.clear()
  var time = 1s
  for key in keys {
    for at, byte in terminal_keys[key.choice % terminal_keys.size].bytes {
      if is_split and at > 0 { time += Duration.from_ms(key.gaps[at % 3]) }
      Stdin.after(time, [byte])
    }

    time += 1s
  }

  Stdin.after(time, "q")
  expect run_main() == 0
  (saved(), screen_text())
}

test "wherever keys are split, with gaps up to half a second, they do what they do whole" (
  keys: [SlowKey; 4],
) {
  run_as_written()
  whole = outcome_of(keys, is_split: false)
  expect whole.1.contains("4 × 3") and outcome_of(keys, is_split: true) == whole
}
