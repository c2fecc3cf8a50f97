// The lines of a file that may be damaged or unfinished. A line is whole if it has its newline.

// Returns the first line with its newline, or none if there's no whole line.
pub fn first_line(bytes: [u8]) -> [u8]? { bytes[..(try bytes.find('\n')) + 1] }

// Gives each whole line, after the byte that it begins at. The next one would begin at `at`.
pub type WholeLines { pub readonly bytes: [u8], pub readonly at: Size }
  claim @at <= @bytes.size

pub fn WholeLines.new(bytes: [u8]) -> WholeLines { WholeLines { bytes, at: 0 } }

pub WholeLines is Iterator {
  fn next(edit self) -> (Size, [u8])? {
    start = @at
    line = try first_line(@bytes[start..])
    @at += line.size
    (start, line)
  }
}

test "an unfinished last line is left out" {
  expect WholeLines("a\n\nbc\nd").map(((at, line)) => "{at} {line.utf8_lossy()}")
    == ["0 a\n", "2 \n", "3 bc\n"]
}
