// The sum for one clearance, set out so that it can be checked by hand.
import ./case { Case, Verdict }
import ./chains { least, most }
import ./gauge { Gauge }
import ./microns { figure }
import ./movement { Clearance, Dimension }
import ./questions { could_hold }

table Status | label: Str {
  holds      | "Holds"
  unsure     | "Not sure yet"
  broken     | "Doesn't hold"
}

fn status(case: Case, verdict: Verdict, clearance: Clearance) -> Status {
  if case.holds(verdict, clearance) { return :holds }
  if could_hold(case, verdict, clearance) { :unsure } else { :broken }
}

// Where a dimension's figures come from.
fn source(case: Case, verdict: Verdict, dimension: Dimension) -> Text {
  if dimension == case.dimension {
    if verdict is :rework(_) { return "after the cut" }
    return if case.lost() > 0 { "as cut" } else { "as made" }
  }

  if case.reading(verdict, dimension) is none { return "worst case" }
  if verdict is :pair(spare) and verdict.replaces(dimension) { spare.tag } else { "measured" }
}

fn signed(number: Int) -> Text {
  if number > 0 { "+{number}" } else { figure(number) }
}

pub view ChainCards(case: Case, verdict: Verdict) {
  <div class="chains">
    for clearance in case.at_stake(verdict) {
      <ChainCard case={case} verdict={verdict} clearance={clearance}/>
    }
  </div>
}

view ChainCard(case: Case, verdict: Verdict, clearance: Clearance) {
  live gap = case.gap(verdict, clearance)
  live state = status(case, verdict, clearance)

  <article class="chain {@state.name}">
    <header>
      <h3>{clearance.label}</h3>
      <span class="outcome">{@state.label}</span>
    </header>
    <p class="needs">"Needs {case.drawing.needs(clearance).label()}"</p>
    <Gauge limits={case.drawing.needs(clearance)} gap={@gap}/>
    <table>
      <thead>
        <tr><th>"In microns"</th><th>"Least"</th><th>"Most"</th></tr>
      </thead>
      <tbody>
        for link in clearance.chain() key link.dimension {
          span = case.span(verdict, link.dimension)
          <tr class.off={link.dimension == case.dimension}>
            <th scope="row">
              "{link.dimension.label} "
              <small>{source(case, verdict, link.dimension)}</small>
            </th>
            <td>{signed(least(link, span))}</td>
            <td>{signed(most(link, span))}</td>
          </tr>
        }
      </tbody>
      <tfoot>
        <tr>
          <th scope="row">"Total"</th>
          <td>{figure(@gap.low)}</td>
          <td>{figure(@gap.high)}</td>
        </tr>
      </tfoot>
    </table>
  </article>
}
