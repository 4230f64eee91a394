// The side that was taken at each cut, on the way down to a clip. Routes share their beginnings,
// since copies would take memory by the square of the depth.
import ./clip { Join, Side }

pub type Route = top | below(outer: Frozen<Route>, side: Side)

// Outermost first, as in an Origin.
pub spec fn Route.sides(self) -> [Side] {
  match self {
    :top => []
    :below(outer, side) => outer.sides() + [side]
  }
}

pub fn Route.through(self, join: Join, side: Side) -> Route {
  claim result.sides() == @sides() + join.route_to(side)

  if join is :cut { :below(Frozen.of(self), side) } else { self }
}

// `==` would recurse, and run out of stack on a long route.
pub fn Route.is_same_as(self, other: Route) -> Bool {
  claim result == (@sides() == other.sides())

  var mine = copy self, theirs = copy other
  loop {
    invariant (mine.sides() == theirs.sides()) == (@sides() == other.sides())

    :below(my_outer, my_side) = mine else return theirs is :top
    :below(their_outer, their_side) = theirs else return false
    if my_side != their_side { return false }
    mine = my_outer.value
    theirs = their_outer.value
  }
}
