// What the advice would become for each reading that a measurement could give.
import ./advice { Advice, advise }
import ./case { Case, Spare }
import ./microns { SmallSpan, exactly }
import ./questions { Question }
import ./restrictions { Restriction, to_blame }
import ./routes { Route, Way }

// A way that's `likely` needs more measurements after this one.
pub type Outlook = settled(Way) | likely(Way) | scrap

pub data Band { readings: SmallSpan, outlook: Outlook }

// Each reading is a whole interview's work, so a far looser tolerance would stall the page.
const widest_tolerance = 100

fn outlook(advice: Advice) -> Outlook {
  match advice {
    :save(route, _) => :settled(route.way)
    :ask(route, _) => :likely(route.way)
    :scrap => :scrap
  }
}

// The dimension's limits, cut into runs of readings that have the same outlook.
pub fn forecast(
  take case: Case,
  take spares: List<Spare>,
  question: Question,
  chosen: Route?,
) -> List<Band> {
  dimension = question.dimension
  limits = case.drawing.limits(dimension)
  var bands = List<Band>()
  if limits.width() > widest_tolerance { return bands }

  for reading in limits.low..=limits.high {
    if question.spare is some(asked) {
      for edit spare in spares {
        if spare.id == asked.id { spare.sizes[dimension] = reading }
      }
    } else {
      case.answers[dimension] = :measured(reading)
    }

    next = outlook(advise(case, spares, chosen: chosen))
    if edit bands.last() is some(band) and band.outlook == next {
      band.readings.high = reading
    } else {
      bands.push(Band { readings: exactly(reading), outlook: next })
    }
  }

  bands
}

// The restrictions without which some reading would lead elsewhere.
pub fn behind_forecast(
  case: Case,
  spares: List<Spare>,
  question: Question,
  chosen: Route?,
) -> List<Restriction> {
  to_blame(case, tried => forecast(tried, spares, question, chosen))
}
