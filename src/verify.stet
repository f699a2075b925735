// The verify command, which judges the answers of someone else's code.
import ./calendar { DayCount }
import ./check { Years }
import ./coverage { Coverage }
import ./eras
import ./findings { Findings }
import ./input
import ./mistakes { Mistakes }
import ./notation { Answer, parse_answer }

pub data NoAnswers {}

// There were findings, and they've been printed.
pub data Rejected {}

type Verifier {
  zero: DayCount,       // The day that's counted as 0.
  coverage: Coverage?,  // None if no years were given.
  mistakes: Mistakes = Mistakes(),
  answers: Int = 0,
  wrong: Int = 0,
}

data Verdict { findings: Findings, answers: Int, wrong: Int, missing: Int? }

fn Verifier.judge(edit self, answer: Answer) {
  @answers += 1
  date = answer.date.real() else {
    @wrong += 1
    @mistakes.add_unreal_date(answer.date)
    return
  }

  day = eras.to_days(date)
  if edit @coverage is some(coverage) { coverage.add(day) }
  error = answer.count - (day - @zero)
  if error != 0 {
    @wrong += 1
    @mistakes.add_wrong_count(day, error)
  }
}

fn Verifier.verdict(take self) -> Verdict {
  var findings = Findings()
  (take @mistakes).report(edit findings)
  missing: Int? = if take @coverage is some(coverage) {
    coverage.report(edit findings)
  } else {
    none
  }

  Verdict { findings, answers: @answers, wrong: @wrong, missing }
}

fn Verdict.summary(self) -> Text {
  totals = "Answers: {@answers.with_commas()}. Wrong: {@wrong.with_commas()}."
  missing = @missing else return totals
  "{totals} Missing dates: {missing.with_commas()}."
}

pub fn verify(years: Years?, zero: DayCount) {
  var verifier = Verifier { zero, coverage: years.map(given => Coverage(given)) }
  var lines = input.Lines()
  while lines.next() is some(line) {
    answer = parse_answer(line) catch problem { fail lines.error(problem) }
    verifier.judge(answer)
  }

  if verifier.answers == 0 { fail NoAnswers {} }

  verdict = verifier.verdict()
  for line in verdict.findings.lines() { Console.print(line) }
  Console.print(verdict.summary())
  if verdict.findings.count > 0 { fail Rejected {} }
}
