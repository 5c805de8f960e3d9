test "a page has what plain text would" (texts: List<Text>, numbers: List<Int>, small: List<u16>) {
  all_texts = texts + ["", "x".repeat(label_size), "y".repeat(label_size + 1)]
  labels = Labels.of(all_texts.size, index => all_texts[index])
  var page = Page.new(0), expected = ""
  for index, text in all_texts {
    page.add_label(labels, index)
    expected.add(text)
  }

  for number in numbers + small.map(n => Int(n)) + [0, 9, 10, 99, 100, 999, 1000, 9999, 10_000] {
    page.add_number(number)
    page.add(" ")
    expected.add("{number} ")
  }

  for count in 0..=spaces.size {
    page.add_spaces(count)
    page.add("|")
    expected.add("{" ".repeat(count)}|")
  }

  expect page.into_bytes().into_text() == expected
}
