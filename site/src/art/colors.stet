// The colors that the drawings share.
import ../rules/braid { Braider }

// The shades of a lock of hair, from its shadow to its shine.
pub data Dye { shadow: Literal, body: Literal, shine: Literal }

pub const chestnut = Dye { shadow: "#2a120a", body: "#7d3f1e", shine: "#d9955a" }
pub const brass = Dye { shadow: "#6b4a16", body: "#d2a548", shine: "#fdf0bd" }

// These match the variables in style.css.
pub const cloth = "#1d1a33"
pub const line = "#37325a"
pub const ink = "#f4ede1"
pub const faint = "#aaa4c8"

pub table dye_of(braider: Braider) -> Dye {
  :amara => Dye { shadow: "#4d3205", body: "#c98f1b", shine: "#ffd35e" }
  :noor  => Dye { shadow: "#0b2a4a", body: "#2c7fc0", shine: "#7fd0ff" }
  :zuri  => Dye { shadow: "#4a0f2b", body: "#c23a72", shine: "#ff8fb8" }
}

// The color that stands for a student, wherever she appears.
pub fn color_of(braider: Braider) -> Literal { dye_of(braider).shine }
