// The verify command, which judges the answers of someone else's code.
import ./calendar { Date, Years }
import ./counting { count_of }
import ./coverage { Coverage }
import ./eras
import ./findings { Findings }
import ./input { Lines }
import ./mistakes { Mistakes }
import ./notation { Answer, parse_answer }
import ./numbering { Numbering }

pub data NoAnswers {}

// There were findings, and they've been printed.
pub data Rejected {}

type Verifier {
  numbering: Numbering,
  coverage: Coverage?,  // None if no years were given.
  mistakes: Mistakes = Mistakes(),
  answers: Int = 0,
  wrong: Int = 0,
}

data Verdict { findings: Findings, answers: Int, wrong: Int, missing: Int? }

spec fn is_for(answer: Answer, date: Date) -> Bool {
  (answer.date.year, answer.date.month, answer.date.day) == (date.year, date.month, date.day)
}

pub spec fn is_right(answer: Answer, numbering: Numbering) -> Bool {
  any date: Date { is_for(answer, date) and numbering.gives(date, answer.count) }
}

spec fn Verifier.needs(self, date: Date) -> Bool {
  @coverage is some(coverage) and coverage.required.has(count_of(date))
}

spec fn Verifier.has(self, date: Date) -> Bool {
  @coverage is some(coverage) and coverage.has(count_of(date))
}

fn Verifier.judge(edit self, answer: Answer) {
  proved require @numbering.covers(answer.date)
  claim @numbering == old @numbering and (@coverage is none) == (old @coverage is none)
  claim @mistakes.is_empty() == ((old @mistakes).is_empty() and is_right(answer, @numbering))
  claim every date: Date { @needs(date) == (old self).needs(date) }
  claim every date: Date {
    if @has(date) { (old self).has(date) or is_for(answer, date) }
  }

  // Taking the error that's recorded from the answer leaves exactly the right count.
  claim before Mistakes.add_wrong_count(_, wrong_day, recorded) {
    answer.date.real() is some(real)
      and wrong_day == count_of(real)
      and (old @numbering).gives(real, answer.count - recorded)
  }

  @answers += 1
  date = answer.date.real() else {
    @wrong += 1
    @mistakes.add_unreal_date(answer.date)
    return
  }

  day = eras.to_days(date)
  if edit @coverage is some(coverage) { coverage.add(day) }
  error = answer.count - (day - @numbering.zero())
  if error != 0 {
    @wrong += 1
    @mistakes.add_wrong_count(day, error)
  }
}

fn Verifier.verdict(take self) -> Verdict {
  claim if result.findings.count <= 0 {
    (old self).mistakes.is_empty() and every date: Date {
      if (old self).needs(date) { (old self).has(date) }
    }
  }

  claim if (old self).mistakes.is_empty() and (old self).coverage is none {
    result.findings.count == 0
  }

  var findings = Findings()
  (take @mistakes).report(edit findings)
  missing: Int? = if take @coverage is some(coverage) {
    coverage.report(edit findings)
  } else {
    none
  }

  Verdict { findings, answers: @answers, wrong: @wrong, missing }
}

fn Verdict.summary(self) -> Text {
  totals = "Answers: {@answers.with_commas()}. Wrong: {@wrong.with_commas()}."
  missing = @missing else return totals
  "{totals} Missing dates: {missing.with_commas()}."
}

pub fn verify(years: Years?, numbering: Numbering) {
  // It only succeeds once the input has ended, and if each line was read as a right answer.
  claim if succeeds { last Lines.next returned none }
  claim after Lines.next(_) returned some(line) { parse_answer(line) called }
  claim if succeeds { parse_answer never failed _ and Lines.next never failed _ }
  claim if succeeds {
    every parse_answer(_) returned answer { is_right(answer, numbering) }
  }

  // And then no date in the given years was left out.
  claim if succeeds and years is some(given) {
    every date: Date {
      if given.first <= date.year <= given.last {
        any parse_answer(_) returned answer { is_for(answer, date) }
      }
    }
  }

  // It gives no verdict after a date that isn't covered.
  claim if fails Rejected or succeeds {
    every parse_answer(_) returned answer { numbering.covers(answer.date) }
  }

  // If no years are given, right answers are never rejected.
  claim if fails Rejected and years is none {
    any parse_answer(_) returned answer { not is_right(answer, numbering) }
  }

  var verifier = Verifier { numbering, coverage: years.map(given => Coverage(given)) }
  var lines = Lines()
  while lines.next() is some(line) {
    invariant verifier.numbering == numbering and (verifier.coverage is none) == (years is none)
    invariant if verifier.mistakes.is_empty() {
      every parse_answer(_) returned answer { is_right(answer, numbering) }
    } else {
      any parse_answer(_) returned answer { not is_right(answer, numbering) }
    }

    invariant every date: Date {
      verifier.needs(date) == (years is some(given) and given.first <= date.year <= given.last)
    }

    invariant every date: Date {
      if verifier.has(date) {
        any parse_answer(_) returned answer { is_for(answer, date) }
      }
    }

    answer = parse_answer(line) catch problem { fail lines.error(problem) }
    if not numbering.covers(answer.date) { fail lines.error(numbering.out_of_range()) }
    verifier.judge(answer)
  }

  if verifier.answers == 0 { fail NoAnswers {} }

  verdict = verifier.verdict()
  for line in verdict.findings.lines() { Console.print(line) }
  Console.print(verdict.summary())
  if verdict.findings.count > 0 { fail Rejected {} }
}
