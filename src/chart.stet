// Lays out the page.
import ./bias_panel
import ./counts
import ./scatter
import ./study { Study }
import ./svg { Font, Rect }

const page_width = 1200.0
const margin = 32.0
const scatter_area = Rect { left: 120.0, top: 160.0, width: 560.0, height: 560.0 }

fn window_text(window: Duration) -> Text {
  if window > 0s and window % 1m == 0s { "{window / 1m} min" } else { "{window}" }
}

pub fn draw(study: Study, title: Str) -> Text {
  range = scatter.measuring_range(study)
  room = page_width - 2.0 * margin
  window = window_text(study.window)
  method = "Readings of the same solution are paired if they're at most {window} apart. "
    + "A point on a border takes the more serious zone."

  count_table = counts.draw(study, scatter_area.right() + 70.0, page_width - margin, 100.0)
  bias_area = Rect {
    left: scatter_area.left,
    top: max(scatter_area.bottom() + 60.0, count_table.bottom) + 70.0,
    width: page_width - margin - scatter_area.left,
    height: 280.0,
  }

  svg.document(title, page_width, bias_area.bottom() + bias_panel.footer_height + margin, [
    svg.text(margin, 48.0, title, Font { size: 24.0, is_bold: true, room }),
    svg.text(margin, 72.0, method, Font { color: svg.faint_ink, room }),
    svg.heading(margin, 116.0, "Meter against reference"),
    scatter.draw(study, range, scatter_area),
    count_table.drawing,
    svg.heading(margin, bias_area.top - 20.0, "Bias across the measuring range"),
    bias_panel.draw(study, range, bias_area),
  ])
}
