// Shows the working behind the advice: a tab for each route, with its reason and its sums.
import widgets/tabs
import ./advice { Advice }
import ./case { Case, Spare }
import ./chain_card { ChainCards }
import ./reasons { reason }
import ./routes { Route }
import ./working { Working }

// It opens on the route that the advice is about.
pub view Worksheet(case: Case, spares: List<Spare>, advice: Advice, on.choose: Route) {
  var picked: Route? = none

  live working = Working(case, spares, advice)
  live shown = @working.tabs(case)
  live selected = if @picked is some(route) and @shown.has(route) { route } else { advice.route() }

  <section class="sheet worksheet after-picture" aria-label="The working">
    <tabs.Tabs
      id="routes"
      aria-label="Ways to save it"
      items={@shown}
      selected={@selected}
      on.select={@picked = value}
    >
      view label(route) {
        status = @working.status(route)
        <span class="route">
          "{route.way.label} "
          <small data-standing={status}>{status}</small>
        </span>
      }
    </tabs.Tabs>
    <tabs.Panel id="routes" class="panel">
      <div class="row">
        <p class="reason">{reason(case, @selected, @working.standing(@selected))}</p>
        if @working.offers(@selected) {
          <button class="small end" on.click={on.choose(@selected)}>"Do this instead"</button>
        }
      </div>
      if @working.standing(@selected).verdict() is some(verdict) {
        <ChainCards case={case} verdict={verdict}/>
      }
    </tabs.Panel>
  </section>
}
