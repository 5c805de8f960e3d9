import sim
import system { FakeDisk }
import ./plan { BadLine }

with Fs, Disk, FileInfo, FileControl = FakeDisk.new()

fn read_bytes(bytes: [u8]) -> Plan {
  Fs.files["plan"] = bytes
  read_plan(io.reader("plan"), each(1, 20, 1000))
}

test "a file is read whole, wherever its pieces end" {
  text = "ann: 0,0 1,0 2,0 3,0 4,0 5,0@9 6,0\r\n\nbö: 0,1 0,0\ncy: 7,7{each("", "\n")}"
  expect read_bytes("\u{feff}{text}") == Plan.parse(text)
}

test "a mistake has its line in the file, but bytes that aren't text come first" {
  text = "ann: 0,0 1,0\n\nbo: 0,1 0,2 0,3\nann: 5,5\ncy: x\n"
  expect read_bytes(text) fails BadLine { line: 4, mistake: :repeated_name, .. }
  expect read_bytes(concat([text, [0xff]])) fails NotUtf8 {}
}

type Answer = accepted(Plan) | refused(BadLine) | unread

fn answer(text: Str, piece_size: Size) -> Answer {
  Fs.files["plan"] = text.bytes
  plan = read_plan(io.reader("plan"), piece_size) catch e {
    return if e is BadLine(bad) { :refused(bad) } else { :unread }
  }

  :accepted(plan)
}

// Returns a line without its end. Some have mistakes, or what other programs take for a line end.
fn any_line() -> Text {
  route = "s{Sim.below(20)}: 0,0 1,0"
  other = sim.one_of(["\u{b}", "\u{c}", "\u{1e}", "\u{85}", "\u{2028}", "\u{2029}"])
  match Sim.below(12) {
    0 => "{route} 3,0"
    1..=3 => ""
    4 | 5 => "# shift{other}{route}"
    6 | 7 => "{route} out # east"
    else => route
  }
}

type PieceSize = Int where 1 <= it <= 60

test "a plan gets the same answer whichever line ends it has" (piece_size: PieceSize) {
  var usual = "", varied = ""
  for _ in 0..Sim.below(12) {
    line = any_line()
    usual.add("{line}\n")
    varied.add(line)
    end = sim.one_of(["\n", "\r\n", "\r"])

    // An LF straight after a CR would be part of the same line end.
    varied.add(if end == "\n" and varied.ends_with("\r") { "\r\n" } else { end })
  }

  expect answer(varied, piece_size) == answer(usual, default_piece_size)
}

test "byte-order marks at the start of a line change no answer" (piece_size: PieceSize) {
  var usual = "", marked = ""
  end = each("\n", "\r\n", "\r")
  for _ in 0..Sim.below(12) {
    line = any_line()
    usual.add("{line}{end}")
    marked.add("{"\u{feff}".repeat(Sim.below(3))}{line}{end}")
  }

  marked.add("\u{feff}".repeat(Sim.below(3)))
  expect answer(marked, piece_size) == answer(usual, default_piece_size)
}

test "elsewhere in a line, a byte-order mark is part of a word" {
  name = each("\u{feff}bo", "b\u{feff}o")
  expect read_bytes("ann: 0,0\n {name}: 1,1").routes[1].name == name
  expect read_bytes("ann: 0,0\u{feff}\n") fails BadLine { line: 1, mistake: :bad_cell, .. }
}

test "each line end counts once in a file that takes many reads" {
  // With one of the two margins, a read ends between a CR and its LF.
  text = "{each("", " ")}{each("\n", "\r\n", "\r").repeat(150_000)}ann"
  expect answer(text, default_piece_size)
    == :refused(BadLine { line: 150_001, word: "ann", mistake: :no_name })
}
