// The two encodings in which a German spreadsheet saves CSV.

pub type Encoding = utf8 | windows_1252

// Windows-1252's characters for the bytes 0x80 to 0x9f. Its other bytes are as in Latin-1.
const windows_extras: List<Char> =
  "€\u{81}‚ƒ„…†‡ˆ‰Š‹Œ\u{8d}Ž\u{8f}\u{90}‘’“”•–—˜™š›œ\u{9d}žŸ".char_list()

// Returns none for bytes with a zero in them, as UTF-16 and a spreadsheet's own format have.
pub fn decode(bytes: [u8]) -> (Text, Encoding)? {
  if bytes.has(0) { return none }
  if bytes.utf8() is some(text) { return (text, :utf8) }

  (from_windows_1252(bytes), :windows_1252)
}

pub fn Encoding.decode(self, bytes: [u8]) -> Text? {
  match self {
    :utf8 => try bytes.utf8()
    :windows_1252 => from_windows_1252(bytes)
  }
}

// For a part of a file, which needn't be in the same encoding as the rest.
pub fn text_of(bytes: [u8]) -> Text {
  if bytes.utf8() is some(text) { text } else { from_windows_1252(bytes) }
}

fn from_windows_1252(bytes: [u8]) -> Text {
  var decoded = ""
  for byte in bytes {
    decoded.push_char(if byte is 0x80..=0x9f { windows_extras[byte - 0x80] } else { Char(byte) })
  }

  decoded
}

// Whether it shows UTF-8 that was read as Windows-1252, which turns ä into Ã¤. No German or English
// word has these signs.
pub fn is_garbled(text: Str) -> Bool { ["Ã", "Â", "â€", "ï»¿"].any(sign => text.contains(sign)) }

// `text` has to have come from `decode`, with no changes but to its ASCII.
pub fn Encoding.encode(self, text: Str) -> List<u8> {
  match self {
    :utf8 => copy text.bytes
    :windows_1252 => text.char_list().map(letter => {
      if windows_extras.find(letter) is some(at) { u8(0x80 + at) } else { u8(Int(letter)) }
    })
  }
}

expect decode("Fräser") == ("Fräser", :utf8)
expect decode([0x84, 0xd8, 0xe4, 0x93, 0x80, 0x9f]) == ("„Øä“€Ÿ", :windows_1252)
expect decode([0xff, 0xfe, 'T', 0]) is none

test "a file is written back as it was read" (bytes: List<u8>) {
  if decode(bytes) is some((text, encoding)) {
    expect encoding.encode(text) == bytes and encoding.decode(bytes) == text
  }
}
