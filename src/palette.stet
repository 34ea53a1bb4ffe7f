// The styles that the parts of the screen share. Nothing is shown by color alone.
import extra/tui { Style }
import ./strip { DeedId }

pub const heading = Style { bold: true }
pub const muted = Style { dim: true }
pub const good = Style { color: :green, bold: true }
pub const bad = Style { color: :red, bold: true }

// These pale tints are set with black text, so that they suit both light and dark terminals.
const deed_tints: List<u8> = [180, 110, 150, 182, 222, 116]
const black: u8 = 16

pub fn of_deed(deed: DeedId) -> Style {
  Style { color: :numbered(black), background: :numbered(deed_tints[deed % deed_tints.size]) }
}

pub fn of_marker(is_matched: Bool) -> Style {
  if is_matched { good } else { bad }
}
