// The verify command, which judges the answers of someone else's code.
import ./calendar { DayCount }
import ./eras
import ./findings { Findings }
import ./input
import ./mistakes { Mistakes }
import ./notation { Answer, parse_answer }

pub data NoAnswers {}

// There were findings, and they've been printed.
pub data Rejected {}

// `zero` is the day that's counted as 0.
type Verifier { zero: DayCount, answers: Int = 0, wrong: Int = 0, mistakes: Mistakes = Mistakes() }

data Verdict { findings: Findings, answers: Int, wrong: Int }

fn Verifier.judge(edit self, answer: Answer) {
  @answers += 1
  date = answer.date.real() else {
    @wrong += 1
    @mistakes.add_unreal_date(answer.date)
    return
  }

  day = eras.to_days(date)
  error = answer.count - (day - @zero)
  if error != 0 {
    @wrong += 1
    @mistakes.add_wrong_count(day, error)
  }
}

fn Verifier.verdict(take self) -> Verdict {
  var findings = Findings()
  (take @mistakes).report(edit findings)
  Verdict { findings, answers: @answers, wrong: @wrong }
}

fn Verdict.summary(self) -> Text {
  "Answers: {@answers.with_commas()}. Wrong: {@wrong.with_commas()}."
}

pub fn verify(zero: DayCount) {
  var verifier = Verifier { zero }
  input.each_line(line => verifier.judge(parse_answer(line)))
  if verifier.answers == 0 { fail NoAnswers {} }

  verdict = verifier.verdict()
  for line in verdict.findings.lines() { Console.print(line) }
  Console.print(verdict.summary())
  if verdict.findings.count > 0 { fail Rejected {} }
}
