// The styles that the screens share.
import extra/tui { Style }

pub const bold = Style { bold: true }
pub const dim = Style { dim: true }
pub const warning = Style { color: :yellow }
