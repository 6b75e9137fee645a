// What a district sends.

// The name of a district or a patch.
pub type Name = Text where is_name(it)

fn is_name(text: Str) -> Bool {
  1 <= text.size <= 64
    and text.bytes.all(c => c.is_letter() or c.is_digit() or c is '-' | '_' | '.')
}

// A district's whole map, which replaces the one that it sent before.
pub data Survey { district: Name, revision: Int }
