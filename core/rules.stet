// What a template needs of its data, said plainly. Only claims use this, and none of it is built.

import ./needs { Step }
import ./span { Span }
import ./usage { Role, Use }

// A path from the root of the data, such as orders[].total.
internal spec type Route = root | below(Route, Step)

// One use of the data at a route.
internal spec data Demand {
  route: Route,
  role: Role,
  span: Span,
  included_at: Span?,
  is_guarded: Bool,
}

internal spec fn demand_of(route: Route, use: Use) -> Demand {
  Demand {
    route,
    role: use.role,
    span: use.span,
    included_at: use.included_at,
    is_guarded: use.is_guarded,
  }
}

internal spec fn spelled(route: Route) -> [u8] {
  match route {
    :root => []
    :below(:root, :field(name)) => name.bytes
    :below(parent, :field(name)) => spelled(parent) + ['.'] + name.bytes
    :below(parent, :item) => spelled(parent) + ['[', ']']
  }
}
