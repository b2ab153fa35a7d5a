// Units of size.

pub const mebibyte = 1024 * 1024
