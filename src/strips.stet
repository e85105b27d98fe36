// A pair with one high or low reading has no point, but a LO for a strong solution is the kind of
// error that the chart has to show. So its one number is marked in a strip outside the axes.
import markup
import ./plots { Plot }
import ./study { Outcome, Study }
import ./svg { Font, Pixel, Rect }
import ./units { Scaled }

const gap = 11.0
const thickness = 18.0

pub table Strip  | label: Str | is_across: Bool {
  meter_high     | "HI"       | true
  meter_low      | "LO"       | true
  reference_high | "HI"       | false
  reference_low  | "LO"       | false
}

pub data Mark { strip: Strip, number: Scaled }

fn mark_for(outcome: Outcome) -> Mark? {
  :high_or_low(meter, reference) = outcome else return none
  match (meter, reference) {
    (:high, :number(number)) => Mark { strip: :meter_high, number }
    (:low, :number(number)) => Mark { strip: :meter_low, number }
    (:number(number), :high) => Mark { strip: :reference_high, number }
    (:number(number), :low) => Mark { strip: :reference_low, number }
    else => none
  }
}

pub fn marks_of(study: Study) -> List<Mark> {
  study.comparisons.filter_map(comparison => mark_for(comparison.outcome))
}

fn Strip.area(self, plot: Rect) -> Rect {
  match self {
    :meter_high => Rect { ..plot, top: plot.top - gap - thickness, height: thickness }
    :meter_low => Rect { ..plot, top: plot.bottom() + gap, height: thickness }
    :reference_high => Rect { ..plot, left: plot.right() + gap, width: thickness }
    :reference_low => Rect { ..plot, left: plot.left - gap - thickness, width: thickness }
  }
}

// Where the labels of the axes begin, which is beyond any strips on their sides.
pub data LabelEdges { left: F64, bottom: F64 }

pub fn label_edges(plot: Rect, marks: [Mark]) -> LabelEdges {
  has_left = marks.any(mark => mark.strip == :reference_low)
  has_bottom = marks.any(mark => mark.strip == :meter_low)
  LabelEdges {
    left: if has_left { Strip.reference_low.area(plot).left } else { plot.left },
    bottom: if has_bottom { Strip.meter_low.area(plot).bottom() } else { plot.bottom() },
  }
}

fn diamond(at: Pixel) -> Html {
  steps = [(-4.5, 0.0), (0.0, -4.5), (4.5, 0.0), (0.0, 4.5)]
  svg.polygon(steps.map(((dx, dy)) => Pixel { x: at.x + dx, y: at.y + dy }), "white", svg.ink)
}

fn draw_strip(plot: Plot, strip: Strip, marks: [Mark], edges: LabelEdges) -> Html {
  area = strip.area(plot.area)
  center = area.center()
  font = Font { size: 12.0, color: svg.faint_ink, is_bold: true }
  label = if strip.is_across {
    svg.text(edges.left - 7.0, center.y + 4.0, strip.label, Font { ..font, anchor: :end })
  } else {
    // It's a line below the ticks' numbers, since a long one at either end reaches under the strip.
    svg.text(center.x, edges.bottom + 32.0, strip.label, Font { ..font, anchor: :middle })
  }

  diamonds = marks.map(mark => {
    along = plot.pixel(mark.number.units, mark.number.units)
    diamond(
      if strip.is_across { Pixel { ..center, x: along.x } } else { Pixel { ..center, y: along.y } }
    )
  })

  Html.join([svg.rect(area, "#e9edf1"), label, Html.join(diamonds)])
}

// Draws only the strips that have marks, with a key above them.
pub fn draw(plot: Plot, marks: [Mark]) -> Html {
  if marks.is_empty() { return "" }
  (x, y) = (plot.area.right() - 206.0, plot.area.top - 44.0)
  var parts: List<Html> = [
    diamond(Pixel { x, y: y - 4.0 }),
    svg.text(x + 12.0, y, "Paired with a high or low reading", Font { color: svg.faint_ink }),
  ]

  edges = label_edges(plot.area, marks)
  for strip in Strip.all {
    own = marks.filter(mark => mark.strip == strip)
    if not own.is_empty() { parts.push(draw_strip(plot, strip, own, edges)) }
  }

  Html.join(parts)
}
