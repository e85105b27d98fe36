// The first panel: each pair as a dot, over the zones.
import markup
import ./axes { Axis }
import ./geometry { Point }
import ./palette
import ./plots { Plot }
import ./study { Study }
import ./svg { Pixel, Rect }
import ./zones { Grid }

// Both directions share one axis, so perfect agreement is the diagonal. It reaches every zone and
// every pair.
pub fn measuring_range(study: Study) -> Axis {
  corners = study.grid.zones.flat_map(zone => zone.polygons.flat_map(polygon => polygon.corners()))
  values = (corners + study.points()).flat_map(point => [point.x.units, point.y.units])
  (some(low), some(high)) = (values.min(), values.max()) else panic("a grid has a polygon")
  Axis.covering(low, high)
}

fn pixel_of(plot: Plot, point: Point) -> Pixel { plot.pixel(point.x.units, point.y.units) }

fn draw_zones(plot: Plot, grid: Grid) -> Html {
  var parts = List<Html>()
  for severity, zone in grid.zones {
    color = palette.zone_color(severity, grid.zones.size)
    for polygon in zone.polygons {
      parts.push(
        svg.polygon(polygon.corners().map(corner => pixel_of(plot, corner)), color, "#8a8178")
      )
    }
  }

  Html.join(parts)
}

pub fn draw(study: Study, range: Axis, area: Rect) -> Html {
  plot = Plot { area, across: range, up: range }
  dots = study.points().map(point => pixel_of(plot, point))
  diagonal = svg.line(area.left, area.bottom(), area.right(), area.top, svg.ink)
  Html.join([
    draw_zones(plot, study.grid),
    plot.grid(),
    svg.faded(0.3, [diagonal]),
    svg.dot_layer("pairs", svg.ink, dots.map(dot => svg.dot(dot))),
    plot.labels_across(area.bottom(), "Reference ({study.grid.unit})"),
    plot.labels_up(area.left, "Meter ({study.grid.unit})"),
  ])
}
