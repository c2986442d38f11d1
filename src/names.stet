// The names and text that clients give. No name can contain a space, a comma or a colon, which
// separate them in the protocol.

pub const max_name_size = 32

// A code is only a label, and means something only together with an edition. "0111" and "111" are
// different codes, and "47" isn't a parent of "4711".
pub type Code = Text where is_name(it)

pub type EditionName = Text where is_name(it)

// The desk's own name for a circular, such as "FZ/2026/14".
pub type Reference = Text where is_name(it)

// What a circular says. No client should be able to take a part of it for another line.
pub type Wording = Text where not it.is_blank() and not it.chars.any(c => is_control(c))

fn is_control(c: Char) -> Bool { Int(c) is 0..=0x1f | 0x7f..=0x9f | 0x2028 | 0x2029 }

fn is_name(text: Str) -> Bool {
  1 <= text.size <= max_name_size
    and text.bytes.all(c => c is '0'..='9' | 'A'..='Z' | 'a'..='z' | '.' | '-' | '/' | '_')
}

expect Code.of("4711.01") is not none
expect Code.of(each("", "47 11", "47,11", "47:11", "٤٧", "1".repeat(33))) is none

expect Wording.of(each("تعميم \u{200f}14: fees", ",7311 Fees.")) is not none
expect Wording.of(each("", " ", "a\rb", "a\u{1b}[2J", "a\u{85}b", "a\u{2028}b")) is none
