import extra/tui { Style }

pub const plain = Style {}
pub const muted = Style { dim: true }
pub const caution = Style { color: :yellow, bold: true }
pub const alarm = Style { color: :red, bold: true }
pub const good = Style { color: :green }
pub const strong = Style { bold: true }
