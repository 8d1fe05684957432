// The colors. Nothing is told by color alone, so the game can be played under NO_COLOR.
import extra/tui { Color, Style }

pub const night: Color = :rgb(24, 21, 19)
pub const mud: Color = :rgb(66, 52, 40)
pub const ridge: Color = :rgb(98, 78, 58)
pub const pit: Color = :rgb(36, 28, 22)
pub const grit: Color = :rgb(116, 96, 76)
pub const bone: Color = :rgb(240, 228, 204)
pub const dust: Color = :rgb(164, 150, 130)

pub const plain = Style { color: bone, background: night }
pub const strong = Style { ..plain, bold: true }
pub const muted = Style { ..plain, color: dust }

pub fn on_mud(color: Color) -> Style { Style { color, background: mud } }
