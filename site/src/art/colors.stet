// The colors that the drawings share.

// The shades of a lock of hair, from its shadow to its shine.
pub data Dye { shadow: Literal, body: Literal, shine: Literal }

pub const chestnut = Dye { shadow: "#2a120a", body: "#7d3f1e", shine: "#d9955a" }
pub const brass = Dye { shadow: "#6b4a16", body: "#d2a548", shine: "#fdf0bd" }

pub const cloth = "#1d1a33"
