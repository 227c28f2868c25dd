// The kinds of text that callers send.

// For people to read, in any language.
pub type Name = Text where 1 <= it.char_count() <= 200
