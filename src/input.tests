import system { FakeDisk }
import ./plan { BadLine }

with Fs, Disk, FileInfo, FileControl = FakeDisk.new()

fn read_bytes(bytes: [u8]) -> Plan {
  Fs.files["plan"] = bytes
  read_plan(io.reader("plan"), each(1, 20, 1000))
}

test "a file is read whole, wherever its pieces end" {
  text = "ann: 0,0 1,0 2,0 3,0 4,0 5,0@9 6,0\r\n\nbö: 0,1 0,0\ncy: 7,7{each("", "\n")}"
  expect read_bytes("\u{feff}{text}") == Plan.parse(text)
}

test "a mistake has its line in the file, but bytes that aren't text come first" {
  text = "ann: 0,0 1,0\n\nbo: 0,1 0,2 0,3\nann: 5,5\ncy: x\n"
  expect read_bytes(text) fails BadLine { line: 4, mistake: :repeated_name, .. }
  expect read_bytes(concat([text, [0xff]])) fails NotUtf8 {}
}
