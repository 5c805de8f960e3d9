// Reads a plan from a file, and parses its pieces on all cores as they come.
import cores
import io
import ./plan { Builder, Piece, Plan }

pub data NotUtf8 {}

const default_piece_size = 128 * 1024

type Source { file: io.Reader, piece_size: Size }

type Progress { builder: Builder, is_utf8: Bool = true }

// A file that can't be read is reported first, then one that isn't text, and then a mistake.
pub fn read_plan(take file: io.Reader, piece_size: Size = default_piece_size) -> Plan {
  builder = Builder.new(file.size() else 0)
  (progress, _) = cores.fold_stream(
    Source { file, piece_size },
    Source.next,
    :in_order,
    Progress { builder },
    lines => lines.utf8().map(text => Piece.parse(text)),
    (edit progress, take parsed) => {
      if parsed is some(piece) { progress.builder.add(piece) } else { progress.is_utf8 = false }
    },
  )

  if not progress.is_utf8 { fail NotUtf8 {} }
  (take progress.builder).finish()
}

// Returns the next few whole lines.
fn Source.next(edit self) -> List<u8>? {
  var wanted = @piece_size
  while @file.fill(wanted) >= wanted {
    if late_line_end(@file.buffered()) is some(end) { return @take_bytes(end + 1) }
    wanted = 2 * @file.buffered().size
  }

  if @file.buffered().is_empty() { none } else { @take_bytes(@file.buffered().size) }
}

// Returns the last byte of a line end. A CR with nothing after it won't do, since an LF may follow.
fn late_line_end(bytes: [u8]) -> Size? {
  bytes.find_last('\n') else bytes[..bytes.size - 1].find_last('\r')
}

fn Source.take_bytes(edit self, size: Size) -> List<u8> {
  bytes = copy @file.buffered()[..size]
  @file.skip(size)
  bytes
}
