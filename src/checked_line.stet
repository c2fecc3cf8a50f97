// A line of text that ends with its own checksum: the text, a tab, a CRC-32C in hex and a newline.
import crc

// The bytes that `write` adds to a text.
pub const overhead = 10

fn ending(text: [u8]) -> Text { "\t{Int(crc.crc32c(0, text)).hex(8)}\n" }

pub fn write(text: Str) -> Text {
  claim read(result) == text
  claim result.size == text.size + overhead
  claim if not text.has('\n') { result.bytes.find('\n') == result.size - 1 }

  "{text}{ending(text)}"
}

// Returns the line's text, or none if it's unfinished or damaged. `line` includes its newline.
pub fn read(line: [u8]) -> Str? {
  if line.size < overhead { return none }
  text = line[..line.size - overhead]
  if line[text.size..] == ending(text).bytes { text.utf8() } else { none }
}

expect write("123456789") == "123456789\te3069283\n"  // The standard check value of CRC-32C.

test "a line reads back" (text: Text) { expect read(write(text)) == text }

test "a line that's cut short, or has any byte changed, is refused" {
  line = write("cod\t41.500").bytes
  for at in 0..line.size {
    expect read(line[..at]) is none
    for byte in 0..256 {
      var damaged = copy line
      damaged[at] = u8(byte)
      expect (read(damaged) is none) == (damaged != line)
    }
  }
}
