// Compares `datebench verify` with a slow, plain model of it, on drawn answers. The model follows
// README.md and NOTES.md, and shares no code with the real one.
import server/scenarios { CommandResult, run_command }
import ../main { with_tool }

// A leap year and the years beside it, and the option that gives its January 1 this count.
table World   | leap_year: Int | new_year_count: Int | option: Str {
  year_zero   | 0              | 0                   | "--day-zero 0000-01-01"
  spreadsheet | 2000           | 36_526              | "--spreadsheet"
}

// A date that may not exist. A real one has its right count.
data Slot { text: Text, year: Int, count: Int? }

// Every date from month 00 to 13 and day 00 to 32, in the order that findings go in.
fn World.slots(self) -> List<Slot> {
  var all = List<Slot>(), next_count = @new_year_count - 365
  for year in @leap_year - 1..=@leap_year + 1 {
    year_text = if year == -1 { "-0001" } else { year.zero_pad(4) }
    february = if year == @leap_year { 29 } else { 28 }
    for month, length in [0, 31, february, 31, 30, 31, 30, 31, 31, 30, 31, 30, 31, 0] {
      for day in 0..=32 {
        text = "{year_text}-{month.zero_pad(2)}-{day.zero_pad(2)}"
        is_real = 1 <= day <= length
        all.push(Slot { text, year, count: if is_real { next_count } else { none } })
        if is_real { next_count += 1 }
      }
    }
  }

  all
}

// These are in order. The large ones are the same as 0 or 1 in their low 64 bits.
const possible_errors: [i128; 8] = [-(1 << 64), -2, -1, 0, 1, 2, 1 << 64, (1 << 64) + 1]

// An answer for a slot, which is off by this much.
data Reply { slot: Int, error: i128 }

fn Reply.line(self, slots: [Slot]) -> Text {
  "{slots[@slot].text} {(slots[@slot].count else 0) + @error}\n"
}

// If a longest stretch of real dates that are all marked starts at this slot, returns its dates.
fn stretch_from(slots: [Slot], start: Int, is_marked: fn(Int) -> Bool) -> Text? {
  if not is_marked(start) { return none }
  previous = slots[..start].find_last_where(slot => slot.count is not none)
  if previous is some(at) and is_marked(at) { return none }

  var end = start
  for at in start..slots.size {
    if slots[at].count is none { continue }
    if not is_marked(at) { break }
    end = at
  }

  if end == start { slots[start].text } else { "{slots[start].text} to {slots[end].text}" }
}

// Returns the exit code and the output, for at least one reply.
fn verdict(slots: [Slot], replies: [Reply], years: (Int, Int)?) -> (Int, Text) {
  var errors = List.filled(slots.size, List<i128>())
  for reply in replies { errors[reply.slot].push(reply.error) }
  is_missing = List.filled_by(slots.size, at => {
    years is some((first, last))
      and first <= slots[at].year <= last
      and slots[at].count is not none
      and errors[at].is_empty()
  })

  var lines = List<Text>()
  for at, slot in slots {
    if slot.count is none {
      if not errors[at].is_empty() { lines.push("{slot.text}: no such date") }
      continue
    }

    for error in possible_errors {
      if error != 0 and stretch_from(slots, at, other => errors[other].has(error)) is some(dates) {
        lines.push(
          "{dates}: {error.abs().text().with_commas()} too {if error < 0 { "low" } else { "high" }}"
        )
      }
    }

    if stretch_from(slots, at, other => is_missing[other]) is some(dates) {
      lines.push("{dates}: missing")
    }
  }

  found = lines.size
  lines.truncate(20)
  if found > 20 { lines.push("And {(found - 20).with_commas()} more.") }

  wrong = replies.count(reply => reply.error != 0 or slots[reply.slot].count is none)
  var totals = "Answers: {replies.size.with_commas()}. Wrong: {wrong.with_commas()}."
  if years is not none {
    totals += " Missing dates: {is_missing.count(missing => missing).with_commas()}."
  }

  (Int(found > 0), (lines + [totals]).join("\n") + "\n")
}

type ErrorIndex = Int where 0 <= it < possible_errors.size
type Step = Int where -3 <= it <= 3
type ModelYear = Int where -1 <= it <= 1

// Answers for a series of dates, which are all off by the same amount.
data Series { start: u16, length: u8, step: Step, error: ErrorIndex, has_unreal_dates: Bool }

test "verify agrees with a slow model" (
  world: World,
  first: Series,
  others: List<Series>,
  years: (ModelYear, ModelYear)?,
  starts_right: Bool,
) with scenarios {
  slots = world.slots()
  var replies = List<Reply>()
  for slot in 0..slots.size {
    if starts_right and slots[slot].count is not none { replies.push(Reply { slot, error: 0 }) }
  }

  for series in [first] + others {
    for i in 0..=Int(series.length) {
      slot = (series.start + i * series.step).floor_mod(slots.size)
      if series.has_unreal_dates or slots[slot].count is not none or replies.is_empty() {
        replies.push(Reply { slot, error: possible_errors[series.error] })
      }
    }
  }

  given: (Int, Int)? =
    years.map(((a, b)) => (world.leap_year + min(a, b), world.leap_year + max(a, b)))
  operands = if given is some((from, to)) { "{from} {to}" } else { "" }
  lines = replies.map(reply => reply.line(slots)).join("")
  (exit_code, stdout) = verdict(slots, replies, given)
  with_tool(() => {
    expect run_command("verify {operands} {world.option}", input: lines)
      == CommandResult { exit_code, stdout }
  })
}
