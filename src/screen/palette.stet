// The styles that have a meaning. Names can still be told apart with no color.
import extra/tui { Style }

pub const me = Style { color: :cyan, bold: true, reverse: true }
pub const them = Style { color: :magenta, bold: true, reverse: true }
pub const found = Style { color: :green, bold: true, reverse: true, underline: true }
pub const described = Style { color: :black, background: :yellow, underline: true }
pub const in_doubt = Style { color: :yellow, italic: true, underline: true }

pub const trail = Style { color: :yellow, bold: true }
pub const right = Style { color: :green, bold: true }
pub const wrong = Style { color: :red, bold: true }
pub const plain = Style {}
pub const strong = Style { bold: true }
pub const muted = Style { dim: true }

pub fn way(index: Size) -> Style {
  if index == 0 { right } else { Style { color: :numbered(12), bold: true } }
}
