// The kinds of text that callers send.

// For people to read, in any language.
pub type Name = Text where 1 <= it.char_count() <= 200, has_more_than_spaces(it), "can't be blank"

// Tabs and line breaks are spaces too.
fn has_more_than_spaces(text: Str) -> Bool { text.chars.any(char => not char.is_space()) }

// Names a piece, a model, a timber lot or a defect type. Small letters and spaces are refused, so
// that two spellings of one lot can't split its costs in a report.
pub type Code = Text
  where is_code(it),
    "must be 1 to 64 of A-Z, 0-9, '-', '_' and '.', and begin with a letter or a digit"

fn is_code(text: Str) -> Bool {
  text.size <= 64
    and text.bytes.first() is some('A'..='Z' | '0'..='9')
    and text.bytes.all(byte => byte is 'A'..='Z' | '0'..='9' | '-' | '_' | '.')
}

expect ["A", "7", "LOT-2027.03_B", "X".repeat(64)].all(text => is_code(text))
expect not ["", "lot-7", "LOT 7", "..", "A/B", "GỖ", "X".repeat(65)].any(text => is_code(text))
