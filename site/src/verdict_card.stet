// A verdict, stamped, with what to do about it.
import ./case { Case, Verdict }
import ./words { explanation, headline, stamp }

pub table tone(verdict: Verdict) -> Literal {
  :rework(_) => "rework"
  :as_is     => "as-is"
  :pair(_)   => "pair"
  :scrap     => "scrap"
}

pub view VerdictCard(
  case: Case,
  verdict: Verdict,
  warnings: List<Text>,
  has_reading: Bool = false,
  children: view() = view() {},
) {
  <section class="sheet verdict {tone(verdict)}">
    <p class="stamp" key={stamp(verdict)}>{stamp(verdict)}</p>
    <h1 tabindex="-1" autofocus>{headline(case, verdict)}</h1>
    <p class="explanation">{explanation(case, verdict, has_reading: has_reading)}</p>
    for warning in warnings { <p class="alert warning">{warning}</p> }
    children()
  </section>
}
