// The screen's colors. None of them is the only sign of anything.
import extra/tui { Style }

pub const plain = Style {}
pub const muted = Style { dim: true }
pub const good = Style { color: :green }
pub const warning = Style { color: :yellow }
pub const alarm = Style { color: :red, bold: true }
