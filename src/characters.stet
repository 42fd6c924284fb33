// The classes of characters, which are the same in shapes and in every dialect.

pub const indentation = ascii_set(" \t")

// What's skipped within a line. That includes CR, so that CR LF ends a line just as LF does.
pub const blanks = ascii_set(" \t\r")

pub const digits = ascii_set("0123456789")
pub const controls = ascii_set_where(c => c < ' ' or c == 0x7f)
pub const word_bytes = ascii_set_where(c => c is 'a'..='z' | 'A'..='Z' | '0'..='9' | '_')

// Returns true if a number, a variable, a sign or a parenthesized expression can begin this way.
pub fn starts_operand(byte: u8) -> Bool { word_bytes.has(byte) or byte is '(' | '+' | '-' }
