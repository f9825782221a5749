// What stands in for a part of a line while its pattern is found.

// Takes the place of each number or identifier. It's the only marker that's left in a pattern.
pub const blank = "<*>"

// The other two are a tab and a newline, since no line has either once its spacing is evened out.

// Takes the place of an IP or MAC address, until that's blanked.
pub const address: u8 = '\t'

// Divides an escape such as \t from what's on either side, so that a pattern can still show it.
pub const divider = "\n"
