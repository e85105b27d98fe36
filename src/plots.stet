// A rectangle of the page with two axes, and the grid and labels that go with it.
import markup
import ./axes { Axis }
import ./svg { Font, Pixel, Rect }

pub data Plot { area: Rect, across: Axis, up: Axis }

pub fn Plot.x(self, value: Int) -> F64 { @area.left + @area.width * @across.fraction(value) }
pub fn Plot.y(self, value: Int) -> F64 { @area.bottom() - @area.height * @up.fraction(value) }
pub fn Plot.pixel(self, x: Int, y: Int) -> Pixel { Pixel { x: @x(x), y: @y(y) } }

pub fn Plot.grid(self) -> Html {
  verticals =
    @across.ticks().map(tick => svg.line(@x(tick), @area.top, @x(tick), @area.bottom(), svg.ink))
  horizontals =
    @up.ticks().map(tick => svg.line(@area.left, @y(tick), @area.right(), @y(tick), svg.ink))
  Html.join([svg.faded(0.08, verticals + horizontals), svg.rect(@area, "none", svg.faint_ink)])
}

// The labels go below `edge`.
pub fn Plot.labels_across(self, edge: F64, title: Str) -> Html {
  room = @area.width / F64(@across.intervals) - 4.0
  font = Font { size: 12.0, color: svg.faint_ink, anchor: :middle, room }
  var parts =
    @across.ticks().map(tick => svg.text(@x(tick), edge + 18.0, @across.label(tick), font))
  parts.push(svg.text(@area.center().x, edge + 40.0, title, Font {
    anchor: :middle,
    room: @area.width,
  }))

  Html.join(parts)
}

// The labels go to the left of `edge`.
pub fn Plot.labels_up(self, edge: F64, title: Str) -> Html {
  font = Font { size: 12.0, color: svg.faint_ink, anchor: :end, room: 42.0 }
  var parts = @up.ticks().map(tick => svg.text(edge - 7.0, @y(tick) + 4.0, @up.label(tick), font))
  parts.push(svg.upright_text(edge - 54.0, @area.center().y, title, Font {
    anchor: :middle,
    room: @area.height,
  }))

  Html.join(parts)
}
