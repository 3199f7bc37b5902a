// Sizes and draws text. An SVG file can't measure its font, so widths are generous estimates.
import markup
import unicode
import unicode/wrapping
import ./axes { Extent, Point }

// Each case is a class in style.svg or pair_style.svg.
pub table Style | size: F64 {
  title         | 22.0
  heading       | 17.0
  note          | 12.0
  quality       | 13.0
  value         | 12.0
  missing       | 12.0
  too_high      | 12.0
  too_low       | 12.0
  change        | 12.0
  verdict       | 14.0
}

pub data Line { text: Text, style: Style }

const line_spacing = 1.25

fn width(text: Str, style: Style) -> F64 {
  var ems = 0.0
  for letter in text.chars {
    ems += if letter is 'W' | 'M' | 'm' | 'w' {
      0.95
    } else if unicode.is_upper(letter) {
      0.75
    } else {
      0.55 * F64(unicode.char_width(letter))
    }
  }

  ems * style.size
}

// A word that's wider than "max_width" is kept whole.
pub fn wrap(text: Str, style: Style, max_width: F64) -> List<Line> {
  wrapping
    .at_spaces(text, max_width, word => width(word, style))
    .map(row => Line { text: row, style })
}

pub fn extent(lines: [Line]) -> Extent {
  var total = Extent { width: 0.0, height: 0.0 }
  for line in lines {
    total.width = max(total.width, width(line.text, line.style))
    total.height += line.style.size * line_spacing
  }

  total
}

// Draws the lines one under another, from "top" down.
pub fn draw(lines: [Line], top: Point) -> List<Html> {
  var parts = List<Html>(), y = top.y
  for line in lines {
    parts.push(
      "<text class='{line.style.name}' x='{px(top.x)}' y='{px(y + line.style.size)}'>{line.text}</text>"
    )
    y += line.style.size * line_spacing
  }

  parts
}

// Writes a coordinate. Adding zero turns -0 into 0.
pub fn px(length: F64) -> Text { "{length.round_to(1) + 0.0}" }
