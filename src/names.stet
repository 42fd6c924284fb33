// How words and numbers are spelled, which is the same in shapes and in every dialect.

pub const digits = ascii_set("0123456789")
pub const word_bytes = ascii_set_where(c => c is 'a'..='z' | 'A'..='Z' | '0'..='9' | '_')
