// Reads how large a JPEG is, without decoding it.

// Returns the width and the height. A JPEG is a row of segments, each with a marker and a length.
// Anything unusual before the size gives none, since a browser might read on from somewhere else.
pub fn of(bytes: [u8]) -> (u16, u16)? {
  claim never panics

  var rest = try bytes.strip_prefix([0xff, 0xd8])
  loop {
    match try rest.be16(0) {
      0xffc0..=0xffc2 => return (try rest.be16(7), try rest.be16(5))

      // Tables, a restart interval, metadata or a comment.
      0xffc4 | 0xffdb | 0xffdd | 0xffe0..=0xffef | 0xfffe => {
        length = Int(try rest.be16(2))  // This counts its own two bytes, but not the marker's.
        if not (2 <= length <= rest.size - 2) { return none }
        rest = rest[2 + length..]
      }
      else => return none
    }
  }
}
