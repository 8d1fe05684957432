// The colors. Nothing is told by color alone, so the game can be played under NO_COLOR.
import extra/tui { Color, Style }
import ./slab { Species }

pub const night: Color = :rgb(24, 21, 19)
pub const mud: Color = :rgb(66, 52, 40)
pub const ridge: Color = :rgb(98, 78, 58)
pub const pit: Color = :rgb(36, 28, 22)
pub const grit: Color = :rgb(116, 96, 76)
pub const bone: Color = :rgb(240, 228, 204)
pub const dust: Color = :rgb(164, 150, 130)
pub const amber: Color = :rgb(255, 205, 120)
pub const alarm: Color = :rgb(255, 125, 115)

pub const plain = Style { color: bone, background: night }
pub const strong = Style { ..plain, bold: true }
pub const muted = Style { ..plain, color: dust }
pub const advice = Style { ..plain, color: amber }
pub const warning = Style { ..plain, color: alarm }

pub fn on_mud(color: Color) -> Style { Style { color, background: mud } }

pub table coat(species: Species) -> Color {
  :dasher   => :rgb(255, 150, 90)
  :sailback => :rgb(255, 140, 200)
  :waddler  => :rgb(250, 220, 80)
  :hornface => :rgb(190, 165, 255)
  :tallneck => :rgb(140, 225, 120)
  :mudpup   => :rgb(100, 210, 245)
}
