import codec

// Returns the bytes that are written in hex, with any spaces and line breaks between them.
pub fn hex(text: Str) -> List<u8> {
  codec.from_hex(text.replace(" ", "").replace("\n", "")) else panic("a test's hex is valid")
}
