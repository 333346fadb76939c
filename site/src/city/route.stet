// A way through the streets, to walk or drive along.
import shading { Vec2, saturate }

pub type Route { pub readonly corners: List<Vec2>, pub readonly length: F32 } where corners.size > 0

pub fn Route.new(take corners: List<Vec2>) -> Route {
  require corners.size > 0

  var length: F32 = 0
  for k in 1..corners.size { length += (corners[k] - corners[k - 1]).length() }
  Route { corners, length }
}

pub fn Route.reversed(self) -> Route { Route { corners: @corners.reversed(), length: @length } }

pub fn Route.then(self, next: Route) -> Route { Route(@corners + next.corners[1..]) }

// The place that's this far along. Beyond either end, it's that end.
pub fn Route.at(self, distance: F32) -> Vec2 {
  var left = distance
  for k in 1..@corners.size {
    span = (@corners[k] - @corners[k - 1]).length()
    if left < span {
      return @corners[k - 1].mix(@corners[k], saturate(left / span))
    }

    left -= span
  }

  @corners[@corners.size - 1]
}

// `heading` has a length of 1.
pub data Stance { at: Vec2, heading: Vec2 }

// Where something is that cuts its corners, and keeps `lane` units to the right of the middle.
pub fn Route.stance(self, distance: F32, lane: F32) -> Stance {
  (behind, ahead) = (@at(distance - 9), @at(distance + 9))
  heading = (ahead - behind).normalize() else Vec2 { x: 1, y: 0 }
  Stance { at: (behind + ahead) / 4 + @at(distance) / 2 + heading.perpendicular() * lane, heading }
}
