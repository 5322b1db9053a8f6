// Finds room on a plot for a label. All sizes are in pixels.

pub data Spot { x: F64, y: F64 }
pub data Area { left: F64, top: F64, right: F64, bottom: F64 }

pub fn Area.around(center: Spot, width: F64, height: F64) -> Area {
  Area {
    left: center.x - width / 2.0,
    top: center.y - height / 2.0,
    right: center.x + width / 2.0,
    bottom: center.y + height / 2.0,
  }
}

// The spot in this area that's closest to `spot`.
pub fn Area.nearest(self, spot: Spot) -> Spot {
  Spot { x: spot.x.clamp(@left, @right), y: spot.y.clamp(@top, @bottom) }
}

pub fn Area.distance_to(self, spot: Spot) -> F64 {
  edge = @nearest(spot)
  (edge.x - spot.x).hypot(edge.y - spot.y)
}

fn Area.overlaps(self, other: Area) -> Bool {
  @left < other.right and other.left < @right and @top < other.bottom and other.top < @bottom
}

fn Area.holds(self, inner: Area) -> Bool {
  @left <= inner.left and inner.right <= @right and @top <= inner.top and inner.bottom <= @bottom
}

// The distance between the places that are tried, and how many are tried in each direction.
const step = 6.0
const reach = 30

// The free area that's closest to `anchor`, or none if the plot is too crowded there.
pub fn place(anchor: Spot, width: F64, height: F64, frame: Area, taken: [Area]) -> Area? {
  var candidates = List<Area>()
  for row in -reach..=reach {
    for column in -reach..=reach {
      center = Spot { x: anchor.x + step * F64(column), y: anchor.y + step * F64(row) }
      candidates.push(Area.around(center, width, height))
    }
  }

  candidates.sort_by(area => awkwardness(area, anchor))

  // What's in the way of one place is in the way of many, so few of them need a search of `taken`.
  var obstacles = List<Area>()
  for area in candidates {
    if not frame.holds(area) or obstacles.any(other => other.overlaps(area)) { continue }
    obstacle = taken.first_where(other => other.overlaps(area)) else return area
    obstacles.push(obstacle)
  }

  none
}

// Mostly the distance to the anchor, but among near places a centered one is better.
fn awkwardness(area: Area, anchor: Spot) -> F64 {
  area.distance_to(anchor) + 0.1 * ((area.left + area.right) / 2.0 - anchor.x).abs()
}
