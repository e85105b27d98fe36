// Lays out the page.
import markup
import ./bias_panel
import ./counts
import ./judging { Judgment, Verdict }
import ./scatter
import ./study { Study }
import ./svg { Font, Rect }
import ./verdict_table

const page_width = 1200.0
const margin = 32.0

const verdict_area = Rect {
  left: page_width - margin - 240.0,
  top: 20.0,
  width: 240.0,
  height: 36.0,
}

fn window_text(window: Duration) -> Text {
  if window > 0s and window % 1m == 0s { "{window / 1m} min" } else { "{window}" }
}

fn draw_verdict(verdict: Verdict) -> Html {
  center = verdict_area.center()
  font = Font { size: 20.0, anchor: :middle, is_bold: true }
  Html.join([
    svg.rect(verdict_area, "none", svg.ink),
    svg.text(center.x, center.y + 7.0, "Verdict: {verdict.words}", font),
  ])
}

pub fn draw(study: Study, title: Str, judgment: Judgment? = none) -> Text {
  range = scatter.measuring_range(study)
  room = page_width - 2.0 * margin
  window = window_text(study.window)
  method = "Readings of the same solution are paired if they're at most {window} apart. "
    + "A point on a border takes the more serious zone."

  // A warning takes the line under the verdict, and moves the rest of the page down.
  warning = (judgment?.unjudged).map(unjudged => verdict_table.unjudged_text(unjudged, study))
  shift = if warning is none { 0.0 } else { 26.0 }

  scatter_area = Rect { left: 120.0, top: 160.0 + shift, width: 560.0, height: 560.0 }
  count_table = counts.draw(study, scatter_area.right() + 70.0, page_width - margin, 100.0 + shift)
  bias_area = Rect {
    left: scatter_area.left,
    top: max(scatter_area.bottom() + 60.0, count_table.bottom) + 70.0,
    width: page_width - margin - scatter_area.left,
    height: 280.0,
  }

  title_room = if judgment is none { room } else { verdict_area.left - 2.0 * margin }
  var bottom = bias_area.bottom() + bias_panel.footer_height
  var parts: List<Html> = [
    svg.text(margin, 48.0, title, Font { size: 24.0, is_bold: true, room: title_room }),
    svg.text(margin, 72.0 + shift, method, Font { color: svg.faint_ink, room }),
    svg.heading(margin, 116.0 + shift, "Meter against reference"),
    scatter.draw(study, range, scatter_area),
    count_table.drawing,
    svg.heading(margin, bias_area.top - 20.0, "Bias across the measuring range"),
    bias_panel.draw(study, range, bias_area),
  ]

  if study.grid.scales.conversion_text() is some(note) {
    parts.insert(2, svg.text(margin, 90.0 + shift, note, Font { color: svg.faint_ink, room }))
  }

  if warning is some(words) {
    font = Font { anchor: :end, is_bold: true, room }
    parts.insert(1, svg.text(verdict_area.right(), verdict_area.bottom() + 20.0, words, font))
  }

  if judgment is some(found) {
    rows = verdict_table.draw(found, study.grid, margin, page_width - margin, bottom + 24.0)
    bottom = rows.bottom
    parts.insert(1, draw_verdict(found.verdict()))  // It's read straight after the heading.
    parts.push(rows.drawing)
  }

  svg.document(title, page_width, bottom + margin, parts)
}
