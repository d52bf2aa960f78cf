// Ways for tests to read the tables that the program prints.

// Puts one space between the words of each line, so that a column's width doesn't matter.
pub fn single_spaced(printed: Str) -> Text {
  printed.lines().map(line => line.words().list().join(" ")).join("\n")
}

// The rows under a section's headings, with one space between words.
pub fn rows_of(printed: Str, title: Str) -> List<Text> {
  found = printed.split_text("\n\n").first_where(part => part.starts_with("{title}\n"))
    else panic("that section is printed")
  found.lines()[2..].map(line => single_spaced(line))
}
