// A spray says how particles look and move. Emitters have one, and so do their bursts.
import json { Json }
import ./bounds { Bounds }

pub table Shape | label: Str {
  coin          | "Coin"
  spark         | "Spark"
  confetti      | "Confetti"
  star          | "Star"
  glow          | "Glow"
  heart         | "Heart"
  bubble        | "Bubble"
}

Shape is Json

// Each particle has one of its palette's colors. The main one also marks its emitter's track.
pub table Palette | label: Str | main: Literal | second: Literal | third: Literal
    | fourth: Literal {
  gold   | "Gold"   | "#ffc83d" | "#ffb020" | "#ffdd66" | "#f7a928"
  party  | "Party"  | "#ff6fae" | "#4fd8ff" | "#ffe14d" | "#7dff9b"
  fire   | "Fire"   | "#ff7a45" | "#ffb347" | "#ff4d4d" | "#ffd9a0"
  ice    | "Ice"    | "#5cc8ff" | "#b8ecff" | "#7f9dff" | "#ffffff"
  mint   | "Mint"   | "#4fe3b0" | "#b4ff8a" | "#35d0d6" | "#e2ffe9"
  violet | "Violet" | "#b18cff" | "#e2a6ff" | "#8a7dff" | "#ffd1f5"
  rose   | "Rose"   | "#ff8fa3" | "#ff4f7b" | "#ffc2d1" | "#ff6b6b"
}

Palette is Json

pub fn Palette.colors(self) -> List<Literal> { [@main, @second, @third, @fourth] }

// Lengths are in pixels of the game's screen, and speeds in pixels a second.
pub const diameter_bounds = Bounds { least: 2, most: 40 }
pub type Diameter = Int where diameter_bounds.least <= it <= diameter_bounds.most

pub const speed_bounds = Bounds { least: 0, most: 900 }
pub type Speed = Int where speed_bounds.least <= it <= speed_bounds.most

pub const gravity_bounds = Bounds { least: -400, most: 1200 }
pub type Gravity = Int where gravity_bounds.least <= it <= gravity_bounds.most

pub const sway_bounds = Bounds { least: 0, most: 40 }
pub type Sway = Int where sway_bounds.least <= it <= sway_bounds.most

// This is in tenths. At 10, a particle that isn't falling loses 63% of its speed each second.
pub const drag_bounds = Bounds { least: 0, most: 80 }
pub type Drag = Int where drag_bounds.least <= it <= drag_bounds.most

// A life is counted in frames.
pub const max_life = 240
pub const life_bounds = Bounds { least: 1, most: max_life }
pub type Life = Int where life_bounds.least <= it <= life_bounds.most

// Each particle has its own speed and life, from somewhere between the two ends.
pub data Speeds is Json { low: Speed, high: Speed } where low <= high
pub data Lives is Json { low: Life, high: Life } where low <= high

pub data Spray is Json {
  shape: Shape,
  palette: Palette,
  size: Diameter,
  life: Lives,
  speed: Speeds,
  gravity: Gravity = 0,
  drag: Drag = 0,
  sway: Sway = 0,
}
