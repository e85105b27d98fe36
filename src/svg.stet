// The shapes and text that the panels are drawn with, in pixels from the top left.
import markup
import unicode

pub const ink = "#1c2733"
pub const faint_ink = "#5b6773"
pub const rule_color = "#d3d9df"

pub data Pixel { x: F64, y: F64 }

pub data Rect { left: F64, top: F64, width: F64, height: F64 }

pub fn Rect.right(self) -> F64 { @left + @width }
pub fn Rect.bottom(self) -> F64 { @top + @height }
pub fn Rect.center(self) -> Pixel { Pixel { x: @left + @width / 2.0, y: @top + @height / 2.0 } }

pub type Anchor = start | middle | end

// Text that would be wider than `room` is made smaller, so none is ever cut off.
pub data Font {
  size: F64 = 13.0,
  color: Str = ink,
  anchor: Anchor = :start,
  is_bold: Bool = false,
  room: F64 = F64.infinity(),
}

// A width is an estimate, since the viewer chooses the typeface. This one is for ordinary words, in
// which the narrow letters make up for the broad ones.
pub fn Font.width_of_prose(self, words: Str) -> F64 {
  capitals = words.bytes.count(byte => byte is 'A'..='Z' | '%')
  ems = 0.56 * F64(unicode.display_width(words)) + 0.2 * F64(capitals)
  ems * @size * if @is_bold { 1.08 } else { 1.0 }
}

fn is_broad(c: Char) -> Bool {
  c is 'M' | 'W' | 'm' | 'w' | '@' | '%' or (c > '\u{7f}' and unicode.is_upper(c))
}

fn is_narrow(c: Char) -> Bool {
  c is 'I' | 'f' | 'i' | 'j' | 'l' | 'r' | 't' | ' ' | '.' | ','
}

// This estimate also allows for a code, such as a lot's name, whose letters may all be broad. It's
// never less than the one for prose.
pub fn Font.width_of_any_text(self, words: Str) -> F64 {
  var extra_ems = 0.0
  for c in words.chars {
    if is_broad(c) { extra_ems += 0.46 } else if is_narrow(c) { extra_ems -= 0.22 }
  }

  @width_of_prose(words) + max(extra_ems, 0.0) * @size
}

fn px(length: F64) -> Text { length.to_fixed(2).without_trailing_zeros() }

// y is the baseline.
pub fn text(x: F64, y: F64, words: Str, font: Font = Font {}) -> Html {
  width = font.width_of_prose(words)
  size = if width > font.room { font.size * font.room / width } else { font.size }
  weight = if font.is_bold { "bold" } else { "normal" }
  "<text x='{px(x)}' y='{px(y)}' font-size='{px(size)}' font-weight='{weight}' text-anchor='{font.anchor.name}' fill='{font.color}'>{words}</text>\n"
}

// Text that reads upward.
pub fn upright_text(x: F64, y: F64, words: Str, font: Font) -> Html {
  "<g transform='translate({px(x)} {px(y)}) rotate(-90)'>{text(0.0, 0.0, words, font)}</g>\n"
}

pub fn heading(x: F64, y: F64, words: Str) -> Html {
  text(x, y, words, Font { size: 16.0, is_bold: true })
}

pub fn line(x1: F64, y1: F64, x2: F64, y2: F64, color: Str, width: F64 = 1.0) -> Html {
  "<line x1='{px(x1)}' y1='{px(y1)}' x2='{px(x2)}' y2='{px(y2)}' stroke='{color}' stroke-width='{px(width)}'/>\n"
}

pub fn rect(area: Rect, fill: Str, stroke: Str = "none") -> Html {
  "<rect x='{px(area.left)}' y='{px(area.top)}' width='{px(area.width)}' height='{px(area.height)}' fill='{fill}' stroke='{stroke}'/>\n"
}

pub fn polygon(corners: [Pixel], fill: Str, stroke: Str) -> Html {
  points = corners.map(corner => "{px(corner.x)},{px(corner.y)}").join(" ")
  "<polygon points='{points}' fill='{fill}' stroke='{stroke}' stroke-linejoin='round'/>\n"
}

// A pair's mark. It takes its color from `dot_layer`.
pub fn dot(at: Pixel) -> Html { "<circle cx='{px(at.x)}' cy='{px(at.y)}' r='2.6'/>\n" }

pub fn dot_layer(id: Str, color: Str, dots: [Html]) -> Html {
  "<g id='{id}' fill='{color}' fill-opacity='0.6'>\n{dots}</g>\n"
}

pub fn faded(opacity: F64, shapes: [Html]) -> Html { "<g opacity='{px(opacity)}'>\n{shapes}</g>\n" }

pub fn document(title: Str, width: F64, height: F64, drawing: Html) -> Text {
  page: Html = """
    <svg xmlns='http://www.w3.org/2000/svg' width='{px(width)}' height='{px(height)}' viewBox='0 0 {px(width)} {px(height)}' font-family='Helvetica, Arial, sans-serif'>
    <title>{title}</title>
    {rect(Rect { left: 0.0, top: 0.0, width, height }, "white")}{drawing}</svg>

    """
  page.xml()
}
