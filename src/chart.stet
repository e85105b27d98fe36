// Lays out the page, from top to bottom.
import ./axes { Axis }
import ./bias_panel
import ./columns { Column }
import ./counts
import ./judging { Judgment, Verdict }
import ./scatter
import ./study { Study }
import ./svg { Font, Rect }
import ./verdict_table

const page_width = 1200.0
const margin = 32.0
const plot_left = 120.0
const title_height = 36.0
const verdict_width = 240.0

fn add_title(edit page: Column, title: Str, right: F64) {
  font = Font { size: 24.0, is_bold: true, room: right - page.left }
  page.drawing.add(svg.text(page.left, page.bottom + 28.0, title, font))
  page.bottom += title_height
}

fn add_title_and_verdict(edit page: Column, title: Str, verdict: Verdict) {
  left = page.right - verdict_width
  frame = Rect { left, top: page.bottom, width: verdict_width, height: title_height }
  center = frame.center()
  font = Font { size: 20.0, anchor: :middle, is_bold: true }

  add_title(edit page, title, left - margin)
  page.drawing.add(svg.rect(frame, "none", svg.ink))
  page.drawing.add(svg.text(center.x, center.y + 7.0, "Verdict: {verdict.words}", font))
}

fn add_warning(edit page: Column, warning: Str) {
  font = Font { anchor: :end, is_bold: true, room: page.width() }
  page.drawing.add(svg.text(page.right, page.bottom + 20.0, warning, font))
  page.bottom += 26.0
}

fn window_text(window: Duration) -> Text {
  if window > 0s and window % 1m == 0s { "{window / 1m} min" } else { "{window}" }
}

// It takes the same height with or without its second line.
fn add_method(edit page: Column, study: Study) {
  window = window_text(study.window)
  method = "Readings of the same solution are paired if they're at most {window} apart. "
    + "A point on a border takes the more serious zone."

  font = Font { color: svg.faint_ink, room: page.width() }
  page.drawing.add(svg.text(page.left, page.bottom + 16.0, method, font))
  if study.grid.scales.conversion_text() is some(note) {
    page.drawing.add(svg.text(page.left, page.bottom + 34.0, note, font))
  }

  page.bottom += 44.0
}

fn add_scatter_and_counts(edit page: Column, study: Study, range: Axis) {
  area = Rect { left: plot_left, top: page.bottom + 60.0, width: 560.0, height: 560.0 }
  count_table = counts.draw(study, area.right() + 70.0, page.right, page.bottom)

  page.add_heading("Meter against reference")
  page.drawing.add(scatter.draw(study, range, area))
  page.drawing.add(count_table.drawing)
  page.bottom = max(area.bottom() + 60.0, count_table.bottom)
}

fn add_bias_panel(edit page: Column, study: Study, scatter_range: Axis) {
  page.add_heading("Bias across the measuring range")
  width = page.right - plot_left
  area = Rect { left: plot_left, top: page.bottom + 16.0, width, height: 280.0 }
  page.drawing.add(bias_panel.draw(study, scatter_range, area))
  page.bottom = area.bottom() + bias_panel.footer_height
}

// The part of the page that's the same with or without a verdict.
fn add_study(edit page: Column, study: Study) {
  range = scatter.measuring_range(study)
  add_method(edit page, study)
  add_scatter_and_counts(edit page, study, range)
  page.bottom += 34.0
  add_bias_panel(edit page, study, range)
}

pub fn draw(study: Study, title: Str, judgment: Judgment? = none) -> Text {
  var page = Column { left: margin, right: page_width - margin, bottom: 20.0 }
  if judgment is some(found) {
    add_title_and_verdict(edit page, title, found.verdict())
    if found.unjudged is some(unjudged) {
      add_warning(edit page, verdict_table.unjudged_text(unjudged, study))
    }

    add_study(edit page, study)
    page.bottom += 24.0
    verdict_table.add_to(edit page, found, study.grid)
  } else {
    add_title(edit page, title, page.right)
    add_study(edit page, study)
  }

  svg.document(title, page_width, page.bottom + margin, page.drawing)
}
