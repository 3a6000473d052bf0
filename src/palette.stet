// The game's colors. Each one repeats something that the text or a mark also says.
import extra/tui { Style }
import ./grammar { Role }

pub const plain = Style {}
pub const faint = Style { dim: true }
pub const strong = Style { bold: true }
pub const wrong = Style { color: :red }
pub const retraced = Style { color: :red, bold: true }
pub const trail = Style { color: :yellow, bold: true }
pub const won = Style { color: :green, bold: true }
pub const tip = Style { italic: true }
pub const key = Style { color: :yellow }

pub table of_role(role: Role) -> Style {
  :noun or :nouns or :folk => Style { color: :cyan }
  :verb or :verbs or :did  => Style { color: :green }
  :adj or :done            => Style { color: :magenta }
  :prep                    => Style { color: :yellow }
  :the or :that or :stop   => Style {}
}
