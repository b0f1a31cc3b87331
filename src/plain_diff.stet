// The measures of what `diff -y` prints at its default width, in columns.

pub const side_width = 61
pub const mark_column = 62
pub const small_tabs_mark_column = 64  // with a --tabsize of less than 8
