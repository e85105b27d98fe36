// The first panel: each pair as a dot, over the zones.
import markup
import ./axes { Axis }
import ./geometry { Point }
import ./labels { Obstacles }
import ./palette
import ./plots { Plot }
import ./polygons { Polygon }
import ./strips
import ./study { Study }
import ./svg { Font, Pixel, Rect }
import ./zones { Grid }

// Both directions share one axis, so perfect agreement is the diagonal. It reaches every zone,
// every pair and every mark in a strip.
pub fn measuring_range(study: Study) -> Axis {
  corners = study.grid.zones.flat_map(zone => zone.polygons.flat_map(polygon => polygon.corners()))
  values = (corners + study.points()).flat_map(point => [point.x.units, point.y.units])
    + strips.marks_of(study).map(mark => mark.number.units)
  (some(low), some(high)) = (values.min(), values.max()) else panic("a grid has a polygon")
  Axis.covering(low, high, study.grid.scales.zones)
}

fn pixel_of(plot: Plot, point: Point) -> Pixel { plot.pixel(point.x.units, point.y.units) }

fn outline_of(plot: Plot, polygon: Polygon) -> List<Pixel> {
  polygon.corners().map(corner => pixel_of(plot, corner))
}

fn draw_zones(plot: Plot, grid: Grid) -> Html {
  var parts = List<Html>()
  for severity, zone in grid.zones {
    color = palette.zone_color(severity, grid.zones.size)
    for polygon in zone.polygons {
      parts.push(svg.polygon(outline_of(plot, polygon), color, "#8a8178"))
    }
  }

  Html.join(parts)
}

fn draw_zone_names(plot: Plot, grid: Grid, dots: [Pixel]) -> Html {
  font = Font { size: 16.0, anchor: :middle, is_bold: true }
  obstacles = Obstacles.new(dots)
  var parts = List<Html>()
  for zone in grid.zones {
    width = font.width_of_prose(zone.name)
    for polygon in zone.polygons {
      center = labels.find_place(outline_of(plot, polygon), width, obstacles) else continue
      parts.push(svg.text(center.x, center.y + 6.0, zone.name, font))
    }
  }

  svg.faded(0.7, parts)
}

pub fn draw(study: Study, range: Axis, area: Rect) -> Html {
  plot = Plot { area, across: range, up: range }
  dots = study.points().map(point => pixel_of(plot, point))
  marks = strips.marks_of(study)
  edges = strips.label_edges(area, marks)
  diagonal = svg.line(area.left, area.bottom(), area.right(), area.top, svg.ink)
  Html.join([
    draw_zones(plot, study.grid),
    plot.grid(),
    svg.faded(0.3, [diagonal]),
    draw_zone_names(plot, study.grid, dots),
    svg.dot_layer("pairs", svg.ink, dots.map(dot => svg.dot(dot))),
    strips.draw(plot, marks),
    plot.labels_across(edges.bottom, "Reference ({study.grid.unit})"),
    plot.labels_up(edges.left, "Meter ({study.grid.unit})"),
  ])
}
