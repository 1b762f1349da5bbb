// The working behind the advice: a tab for each route, with its reason and its sums.
import widgets/tabs
import ./advice { Advice }
import ./case { Case, StockPart }
import ./chain_card { ChainCards }
import ./reasons { reason, route_label, standing_label }
import ./restrictions { behind_route }
import ./routes { Route, Standing, standing }

// One for each route, in their order.
type Standings = List<Standing> where it.size == Route.all.size

// It opens on the route that the advice is about.
pub view Worksheet(case: Case, stock: List<StockPart>, advice: Advice, on.choose: Route) {
  var picked: Route? = none

  live advised = advice.route()
  live standings: Standings = Route.all.map(route => standing(case, stock, route))

  fn standing_of(route: Route) -> Standing { @standings[Int(route)] }

  // A partial cut is worth a tab only if a full cut won't do, and there's one to try, or there
  // would be but for the staff's earlier tickets.
  live has_part_way = standing_of(:rework) is not :works(_)
    and (standing_of(:part_way) != :closed(none) or not behind_route(case, :part_way).is_empty())

  // The last resort takes the tab of a rework that's ruled out, for as long as it may be advised.
  live has_last_resort = @advised == :rework_anyway
    or (advice is :ask(_, _)
      and standing_of(:rework) is :closed(_)
      and standing_of(:rework_anyway) is not :closed(_))
  live shown: List<Route> = [
    if @has_last_resort { Route.rework_anyway } else { :rework },
    :as_is,
    :pair,
    :part_way,
  ].filter(route => route != :part_way or @has_part_way or route == @advised)
  live selected = if @picked is some(route) and @shown.has(route) { route } else { @advised }

  // The last resort has to wait until every other route is ruled out.
  fn is_waiting(route: Route) -> Bool { route == :rework_anyway and route != @advised }

  <section class="sheet worksheet after-picture" aria-label="The working">
    <tabs.Tabs
      id="routes"
      aria-label="Ways to save it"
      items={@shown}
      selected={@selected}
      on.select={@picked = value}
    >
      view label(route) {
        state = if is_waiting(route) { "might work" } else { standing_label(standing_of(route)) }
        <span class="route">
          "{route_label(route)} "
          <small data-standing={state}>{state}</small>
        </span>
      }
    </tabs.Tabs>
    <tabs.Panel id="routes" class="panel">
      <div class="row">
        <p class="reason">{reason(case, @selected, standing_of(@selected))}</p>
        if @selected != @advised
            and not is_waiting(@selected)
            and standing_of(@selected) is :works(_) {
          <button class="small end" on.click={on.choose(@selected)}>"Do this instead"</button>
        }
      </div>
      if standing_of(@selected).verdict() is some(verdict) {
        <ChainCards case={case} verdict={verdict}/>
      }
    </tabs.Panel>
  </section>
}
