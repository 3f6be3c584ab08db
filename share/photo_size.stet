// The page shrinks a photo to this many pixels a side, and the server refuses a larger one.
pub const longest_side = 1_200
