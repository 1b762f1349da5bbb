// The working behind the advice: a tab for each route, with its reason and its sums.
import widgets/tabs
import ./case { Case, StockPart }
import ./chain_card { ChainCards }
import ./reasons { reason, route_label, standing_label }
import ./routes { Route, Standing, standing }

// One for each route, in their order.
type Standings = List<Standing> where it.size == Route.all.size

// It opens on the route that the advice is about.
pub view Worksheet(case: Case, stock: List<StockPart>, advised: Route, on.choose: Route) {
  var picked: Route? = none

  live standings: Standings = Route.all.map(route => standing(case, stock, route))

  fn standing_of(route: Route) -> Standing { @standings[Int(route)] }

  // A partial cut is worth a tab only if there's one to try and a full cut won't do.
  live has_part_way =
    standing_of(:rework) is not :works(_) and standing_of(:part_way) != :closed(none)
  live shown = Route.all.filter(route => route != :part_way or @has_part_way or route == advised)
  live selected = if @picked is some(route) and @shown.has(route) { route } else { advised }

  <section class="sheet worksheet after-picture" aria-label="The working">
    <tabs.Tabs
      id="routes"
      aria-label="Ways to save it"
      items={@shown}
      selected={@selected}
      on.select={@picked = value}
    >
      view label(route) {
        <span class="route">
          "{route_label(route)} "
          <small data-standing={standing_label(standing_of(route))}>
            {standing_label(standing_of(route))}
          </small>
        </span>
      }
    </tabs.Tabs>
    <tabs.Panel id="routes" class="panel">
      <div class="row">
        <p class="reason">{reason(case, @selected, standing_of(@selected))}</p>
        if @selected != advised and standing_of(@selected) is :works(_) {
          <button class="small end" on.click={on.choose(@selected)}>"Do this instead"</button>
        }
      </div>
      if standing_of(@selected).verdict() is some(verdict) {
        <ChainCards case={case} verdict={verdict}/>
      }
    </tabs.Panel>
  </section>
}
