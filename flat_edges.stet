// Guesses at the edges of an outage, whose flat points don't behave like those at a plain edge.
part of edges

// A trend that runs into a floor can seem to miss it by this many readings' growth. It was chosen
// by simulation.
const growth_to_floor = 3

// The positions that read an outage's number, and the whole swing of the seasons that they lack.
pub data Flat { positions: read Set<Size>, swing: F64 }

fn Scan.is_flat(self, point: Point) -> Bool { @flat.positions.has(point.at) }

// An outage doesn't share the slope of the points beside it, so this first tilts it to match. That
// would also make an edge of a trend that runs into a floor, so the two have to be far apart.
fn Scan.outage_edge_near(self, from: Int, to: Int, end: Size) -> Edge? {
  if @flat.positions.is_empty() or not (0 < from <= to < @points.size) { return none }
  reach = max(@hold, min_for_slope)
  sides = [@points[..from].last_items(reach), @points[to..].first_items(reach)]
  if not sides.any(side => side.any(point => @is_flat(point))) { return none }

  live = sides.map(side => side.filter(point => not @is_flat(point)))
  slope = lines.shared_slope([live[0][..], live[1][..]], :by_medians)
  (first, origin) = (from - sides[0].size, @points[to].at)
  points = @points[first..to + sides[1].size].map(point => if @is_flat(point) {
    Point { ..point, value: point.value + slope * F64(point.at - origin) }
  } else {
    point
  })

  edge =
    try Scan { ..self, points }.parallel_edge_near(from - first, to - first, max(end - first, 0))
  growth = slope.abs() * F64(growth_to_floor + origin - @points[to - 1].at - 1)
  if edge.size.abs() > @flat.swing + growth {
    Edge { ..edge, index: first + edge.index }
  } else {
    none
  }
}

// Whether an edge is just a few wild points in an outage, which so near an end can pass for a
// level.
fn Scan.is_blip_at_end(self, edge: Edge) -> Bool {
  if edge.index > @points.size or @hold <= edge.index <= @points.size - @hold { return false }
  before = @points[..edge.index].last_items(stretches.min_readings)
  after = @points[edge.index..].first_items(stretches.min_readings)
  before.any(a => @is_flat(a) and after.any(b => b.value == a.value))
}
