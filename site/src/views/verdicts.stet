// The marks that a witness can have, and what each means.
import ../rules/sight { Verdict }
import ./pieces { VerdictSign }

table Mark    | verdict: Verdict | label: Str | meaning: Str {
  tick        | :agrees          | "Tick"     | "Its report is true as the board stands."
  question    | :doubts          | "?"        | "It sees too many foxes, or would run when it didn't, but another pair may yet block its view."
  exclamation | :objects         | "!"        | "Its report can't be true until a pair moves."
}

pub view Verdicts() {
  <div class="verdicts">
    for mark in Mark.all {
      <p>
        <svg viewBox="-13 -13 26 26" role="img" aria-label={mark.label}>
          <VerdictSign verdict={mark.verdict}/>
        </svg>
        {mark.meaning}
      </p>
    }
  </div>
}
