// A spray says how particles look and move. Emitters have one, and so do their bursts.
import json { Json }

pub table Shape | label: Str {
  coin          | "Coin"
  spark         | "Spark"
  confetti      | "Confetti"
  star          | "Star"
  glow          | "Glow"
  heart         | "Heart"
  bubble        | "Bubble"
}

Shape is Json

// Each particle has one of its palette's colors. The main one also marks its emitter's track.
pub table Palette | label: Str | main: Literal | second: Literal | third: Literal
    | fourth: Literal {
  gold   | "Gold"   | "#ffc83d" | "#ffb020" | "#ffdd66" | "#f7a928"
  party  | "Party"  | "#ff6fae" | "#4fd8ff" | "#ffe14d" | "#7dff9b"
  fire   | "Fire"   | "#ff7a45" | "#ffb347" | "#ff4d4d" | "#ffd9a0"
  ice    | "Ice"    | "#5cc8ff" | "#b8ecff" | "#7f9dff" | "#ffffff"
  mint   | "Mint"   | "#4fe3b0" | "#b4ff8a" | "#35d0d6" | "#e2ffe9"
  violet | "Violet" | "#b18cff" | "#e2a6ff" | "#8a7dff" | "#ffd1f5"
  rose   | "Rose"   | "#ff8fa3" | "#ff4f7b" | "#ffc2d1" | "#ff6b6b"
}

Palette is Json

pub fn Palette.colors(self) -> List<Literal> { [@main, @second, @third, @fourth] }

// Lengths are in pixels of the game's screen, and speeds in pixels a second.
pub type Diameter = Int where 2 <= it <= 40
pub type Speed = Int where 0 <= it <= 900
pub type Gravity = Int where -400 <= it <= 1200
pub type Sway = Int where 0 <= it <= 40

// This is in tenths. At 10, a particle that isn't falling loses 63% of its speed each second.
pub type Drag = Int where 0 <= it <= 80

// A life is counted in frames.
pub const max_life = 240
pub type Life = Int where 1 <= it <= max_life

// Each particle has its own speed and life, from somewhere between the two ends.
pub data Speeds is Json { low: Speed, high: Speed } where low <= high
pub data Lives is Json { low: Life, high: Life } where low <= high

pub data Spray is Json {
  shape: Shape,
  palette: Palette,
  size: Diameter,
  life: Lives,
  speed: Speeds,
  gravity: Gravity = 0,
  drag: Drag = 0,
  sway: Sway = 0,
}
