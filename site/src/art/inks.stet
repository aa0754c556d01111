// The felt-tips in the pencil case.

pub const black = "#2b2233"
pub const paper = "#fffdf5"
pub const white = "#ffffff"
pub const gray = "#a9a6b5"
pub const red = "#ef4136"
pub const orange = "#ff9330"
pub const yellow = "#ffd92e"
pub const cream = "#fff0bd"
pub const lime = "#a5dc4f"
pub const green = "#2fa84f"
pub const teal = "#22b8b0"
pub const sky = "#8fd3f7"
pub const blue = "#2f7fe0"
pub const purple = "#9a5bd6"
pub const pink = "#ff8fbf"
pub const magenta = "#e0268c"
pub const brown = "#a2622f"
pub const tan = "#e3b273"
pub const peach = "#ffd3ad"
