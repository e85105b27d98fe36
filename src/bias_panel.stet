// The second panel: each pair's bias against its reference value, with figures for each band below.
import markup
import ./axes { Axis }
import ./bias { Band, bias_of }
import ./geometry { Point }
import ./plots { Plot }
import ./study { Study }
import ./svg { Font, Rect }

const mean_color = "#0b62b0"
const row_height = 24.0

// The room that the labels and figures need under the plot.
pub const footer_height = 160.0

// It shows some way to each side of zero, even if the meter is perfect.
fn bias_axis(points: [Point], range: Axis) -> Axis {
  least_reach = range.step.ceil_div(10)
  var low = -least_reach, high = least_reach
  for point in points {
    low = min(low, bias_of(point))
    high = max(high, bias_of(point))
  }

  Axis.covering(low, high, range.scale)
}

fn draw_means(plot: Plot, bands: [Band]) -> Html {
  var parts = List<Html>()
  for band in bands {
    y = plot.y(band.mean() else continue)
    parts.push(svg.line(plot.x(band.low) + 2.0, y, plot.x(band.high) - 2.0, y, mean_color, 2.5))
  }

  Html.join(parts)
}

fn draw_key(right: F64, baseline: F64) -> Html {
  middle = baseline - 4.0
  Html.join([
    svg.line(right - 160.0, middle, right - 132.0, middle, mean_color, 2.5),
    svg.text(right - 124.0, baseline, "Mean bias of a band", Font { color: svg.faint_ink }),
  ])
}

// Each figure stands under its band.
fn draw_figures(plot: Plot, bands: [Band], top: F64) -> Html {
  rows: List<(Str, Str, List<Text?>)> = [
    ("Pairs", svg.ink, bands.map(band => some(band.points.size.with_commas()))),
    ("Mean bias", mean_color, bands.map(band => band.mean_text())),
    ("% of reference", svg.ink, bands.map(band => band.percent_text())),
    ("SD of bias", svg.ink, bands.map(band => band.deviation_text())),
  ]

  var parts = List<Html>(), y = top
  for (label, color, figures) in rows {
    parts.push(svg.line(plot.area.left, y, plot.area.right(), y, svg.rule_color))
    parts.push(svg.text(plot.area.left - 7.0, y + 17.0, label, Font {
      size: 12.0,
      color: svg.faint_ink,
      anchor: :end,
    }))

    for at, band in bands {
      (left, right) = (plot.x(band.low), plot.x(band.high))
      font = Font { color, anchor: :middle, room: right - left - 4.0 }
      parts.push(svg.text((left + right) / 2.0, y + 17.0, figures[at] else "–", font))
    }

    y += row_height
  }

  Html.join(parts)
}

pub fn draw(study: Study, scatter_range: Axis, area: Rect) -> Html {
  points = study.points()
  range = bias.reference_axis(points, scatter_range)
  bands = bias.bands(points, range)
  plot = Plot { area, across: range, up: bias_axis(points, range) }
  dots = points.map(point => svg.dot(plot.pixel(point.x.units, bias_of(point))))
  Html.join([
    draw_key(area.right(), area.top - 20.0),
    plot.grid(),
    svg.line(area.left, plot.y(0), area.right(), plot.y(0), svg.faint_ink),
    svg.dot_layer("biases", svg.ink, dots),
    draw_means(plot, bands),
    plot.labels_across(area.bottom(), "Reference ({study.grid.unit})"),
    plot.labels_up(area.left, "Meter − reference ({study.grid.unit})"),
    draw_figures(plot, bands, area.bottom() + 56.0),
  ])
}
