// The working behind the advice: how each route stands, which have a tab, and which are on offer.
import ./advice { Advice }
import ./case { Case, Spare }
import ./restrictions { behind_route }
import ./routes { Route, Standing, standing }

// One for each route, in their order.
type Standings = List<Standing> where it.size == Route.all.size

pub type Working { advice: Advice, standings: Standings }

pub fn Working.new(case: Case, spares: [Spare], advice: Advice) -> Working {
  Working { advice, standings: Route.all.map(route => standing(case, spares, route)) }
}

pub fn Working.standing(self, route: Route) -> Standing { @standings[Int(route)] }

pub fn Working.tabs(self, case: Case) -> List<Route> {
  var tabs: List<Route> = [@rework_tab(), :as_is, :pair]
  if @has_part_way(case) { tabs.push(:part_way) }
  tabs
}

// The last resort takes the tab of a rework that's ruled out, for as long as it may be advised.
fn Working.rework_tab(self) -> Route {
  may_be_advised = @advice is :ask(_, _)
    and @standing(:rework) is :closed(_)
    and @standing(:rework_anyway) is not :closed(_)
  if @advice.route() == :rework_anyway or may_be_advised { :rework_anyway } else { :rework }
}

// Unless it's advised, a partial cut is worth a tab only if a full cut won't do, and there's one to
// try, or there would be but for the staff's earlier tickets.
fn Working.has_part_way(self, case: Case) -> Bool {
  if @advice.route() == :part_way { return true }
  @standing(:rework) is not :works(_)
    and (@standing(:part_way) != :closed(none) or not behind_route(case, :part_way).is_empty())
}

// Whether the machinist is offered this route in place of the one that's advised.
pub fn Working.offers(self, route: Route) -> Bool {
  route != @advice.route() and route.can_be_chosen and @standing(route) is :works(_)
}

// A route that's neither advised nor on offer only might work, even if its sums hold.
pub fn Working.status(self, route: Route) -> Str {
  match @standing(route) {
    :works(_) if route == @advice.route() or @offers(route) => "works"
    :works(_) | :open(_, _) => "might work"
    :closed(_) => "ruled out"
  }
}
