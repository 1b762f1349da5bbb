// How far a ticket has got, in a word or two.
import ./ticket { State }

table tone(state: State) -> Literal {
  :to_approve or :to_cut or :to_fit => "primary"
  :to_decide                        => "warning"
  :done                             => "success"
  :replaced                         => ""
  :scrapped                         => "danger"
}

pub view StateBadge(state: State) {
  <span class="badge state {tone(state)}">{state.label}</span>
}
