// Builds output from short parts. Each is copied as a block of fixed size, and what's copied past
// its end is overwritten by the next.

const label_size = 15

// A short text, or a longer one that's kept elsewhere.
data Label { bytes: [u8; label_size] = [0; label_size], size: u8 = 0 }

// Texts that are written many times, by their position.
pub type Labels { short: List<Label> = [], long: Map<Int, Text> = Map() }

pub fn Labels.of(count: Size, text_of: fn(Int) -> Text) -> Labels {
  var labels = Labels {}
  for index in 0..count {
    text = text_of(index)
    var label = Label { size: label_size + 1 }
    if text.size <= label_size {
      label.bytes[..text.size].copy_from(text.bytes)
      label.size = u8(text.size)
    } else {
      labels.long[index] = text
    }

    labels.short.push(label)
  }

  labels
}

pub fn Labels.prefetch(self, index: Int) { @short.prefetch(index) }

// The digits of each number below 10,000, with the first in the low byte and zeros in front.
const four_digits: List<u32> = List.filled_by(10_000, n => n.zero_pad(4).bytes.load_le32(0))

pub type Page { bytes: List<u8> = [] }

pub fn Page.new(room: Size) -> Page {
  var page = Page {}
  page.bytes.reserve(room)
  page
}

pub fn Page.into_bytes(take self) -> List<u8> { take @bytes }

pub inline fn Page.add(edit self, text: Str) { @bytes.extend(text) }

const spaces = "        "

pub inline fn Page.add_spaces(edit self, count: Int) {
  require 0 <= count <= spaces.size

  end = @bytes.size + count
  @bytes.extend(spaces)
  @bytes.truncate(end)
}

pub inline fn Page.add_label(edit self, labels: Labels, index: Int) {
  label = labels.short[index]
  if label.size > label_size { return @add_long_label(labels, index) }
  end = @bytes.size + label.size
  @bytes.extend(label.bytes)
  @bytes.truncate(end)
}

fn Page.add_long_label(edit self, labels: Labels, index: Int) {
  @bytes.extend(labels.long.get(index) else panic("a label is short or long"))
}

pub inline fn Page.add_number(edit self, number: Int) {
  if not (0 <= number < 10_000) { return @bytes.extend_number(number, 10) }
  zeros = Int(number < 10) + Int(number < 100) + Int(number < 1000)
  end = @bytes.size + 4 - zeros
  @bytes.put_le32(four_digits[number] >> (8 * zeros))
  @bytes.truncate(end)
}
