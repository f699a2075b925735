// Reads standard input by lines. A line of any length takes the same memory, since the blanks and
// zeros that can't change its meaning aren't kept.
import io
import ./notation { Problem, blanks, max_count_digits }

// More zeros than this in a row can only be a year's padding, or else a mistake that this many are
// enough to show.
const max_zeros = "0".repeat(max_count_digits + 1)

// With those left out, no readable line is longer than this.
const max_kept_bytes =
  "{byte_order_mark} -{max_zeros}2147483648-01-01 , -{"9".repeat(max_count_digits)} \r".size

const byte_order_mark = "\u{feff}"

pub data BadLine { number: Int, problem: Problem }

pub BadLine is Shown {
  fn text(self) -> Text { "line {@number}: {@problem.message}" }
}

fn adds_nothing(byte: u8, line: [u8]) -> Bool {
  if byte == '0' { return line.ends_with(max_zeros) }
  blanks.has(byte) and line.last() is some(previous) and blanks.has(previous)
}

pub type Lines {
  chunk: List<u8> = [],
  position: Size = 0,
  has_ended: Bool = false,
  line: List<u8> = [],
  number: Int = 0,
}

pub fn Lines.new() -> Lines { Lines {} }

// Blames the latest line.
pub fn Lines.error(self, problem: Problem) -> BadLine { BadLine { number: @number, problem } }

inline fn Lines.next_byte(edit self) -> u8? {
  while @position == @chunk.size {
    @chunk = try io.read_stdin_chunk()
    @position = 0
  }

  @position += 1
  @chunk[@position - 1]
}

fn Lines.read_line(edit self) {
  @line.clear()
  @number += 1
  while @next_byte() is some(byte) {
    if byte == '\n' { return }
    if adds_nothing(byte, @line) { continue }
    if @line.size == max_kept_bytes { fail @error(:unreadable) }
    @line.push(byte)
  }

  @has_ended = true
}

// Returns the next line that isn't blank, without the blanks around it. A byte-order mark is only
// left out at the very start of the input.
pub fn Lines.next(edit self) -> List<u8>? {
  while not @has_ended {
    @read_line()
    unmarked = if @number == 1 { @line.strip_prefix(byte_order_mark) else @line } else { @line }
    text = (unmarked.strip_suffix("\r") else unmarked).trim_chars(blanks)
    if not text.is_empty() { return copy text }
  }

  none
}
