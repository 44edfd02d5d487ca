// The two sides of a link.

pub type Side = Int where 0 <= it <= 1

pub const a = 0
pub const b = 1

// What each side is called, if the link is signed.
pub const names: List<Text> = ["a", "b"]
