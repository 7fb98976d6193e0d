// Says what breaks a line. Only a change's line number goes by line feeds alone.

pub fn is_line_break(c: Char) -> Bool { c is '\n' | '\r' }

pub const line_breaks = ascii_set_where(byte => is_line_break(Char(byte)))

pub fn has_line_break(text: Str) -> Bool { text.chars.any(is_line_break) }

pub fn is_one_line_break(text: Str) -> Bool { text is "\n" | "\r\n" | "\r" }
