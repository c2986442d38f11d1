// The names that clients use. None can contain a space, a comma or a colon, which separate them in
// the protocol.

const max_name_size = 32

// A code is only a label, and means something only together with an edition. "0111" and "111" are
// different codes, and "47" isn't a parent of "4711".
pub type Code = Text where is_name(it)

pub type EditionName = Text where is_name(it)

fn is_name(text: Str) -> Bool {
  1 <= text.size <= max_name_size
    and text.bytes.all(c => c is '0'..='9' | 'A'..='Z' | 'a'..='z' | '.' | '-' | '/' | '_')
}

expect Code.of("4711.01") is not none
expect Code.of(each("", "47 11", "47,11", "47:11", "٤٧", "1".repeat(33))) is none
