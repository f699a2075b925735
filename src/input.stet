// Reads standard input by lines. A line of any length takes the same memory, since the blanks and
// zeros that can't change its meaning aren't kept.
import io
import ./notation { Problem, blanks, max_count_digits }

// More zeros than this in a row can only be a year's padding, or else a mistake that this many are
// enough to show.
const max_zeros = "0".repeat(max_count_digits + 1)

// With those left out, no readable line is this long.
const max_kept_bytes = 64

pub data BadLine { number: Int, problem: Problem }

pub BadLine is Shown {
  fn text(self) -> Text { "line {@number}: {@problem.message}" }
}

fn adds_nothing(byte: u8, line: [u8]) -> Bool {
  if byte == '0' { return line.ends_with(max_zeros) }
  blanks.has(byte) and line.last() is some(previous) and blanks.has(previous)
}

fn end_line(line: [u8], number: Int, handle: fn([u8]) fails Problem) {
  text = (line.strip_suffix("\r") else line).trim_chars(blanks)
  if text.is_empty() { return }
  handle(text) catch problem { fail BadLine { number, problem } }
}

// Passes on each line that isn't blank, without the blanks around it.
pub fn each_line(handle: fn([u8]) fails Problem) {
  var line = List<u8>(), number = 1
  while io.read_stdin_chunk() is some(chunk) {
    for byte in chunk {
      if byte == '\n' {
        end_line(line, number, handle)
        line.clear()
        number += 1
      } else if not adds_nothing(byte, line) {
        if line.size == max_kept_bytes { fail BadLine { number, problem: :unreadable } }
        line.push(byte)
      }
    }
  }

  end_line(line, number, handle)
}
