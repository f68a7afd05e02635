import ./tests/support/texts { all_texts }

test "a pattern is read as names and indexes" {
  expect parse("bodies[2].mass").selectors
    == [:only(:name("bodies")), :only(:index(2)), :only(:name("mass"))]
  expect parse("[10][*].x").selectors == [:only(:index(10)), :any_index, :only(:name("x"))]
  expect parse("**[0]").selectors == [:only(:index(0))]
  expect parse("**.total energy").selectors == [:only(:name("total energy"))]
  expect parse("**[0]").starts_anywhere and not parse("[0]").starts_anywhere
}

test "a pattern with no step is refused" {
  text = each("", "**")
  expect parse(text) fails PatternError { problem: :no_step, .. }
}

test "a malformed pattern is refused" {
  texts = "* **mass a.**.b a..b .a a. a[ a[] a.[0] [0]a [01] [-1] **.[0] [+1] [**] [[0]] [1.5] [١]"
  for text in texts.words() {
    expect parse(text) fails PatternError { problem: :malformed, .. }
  }
}

fn complaint(text: Str) -> Text {
  _ = parse(text) catch refusal { return "{refusal}" }
  "accepted"
}

test complaint {
  "a..b"                   => `the pattern "a..b" is malformed`
  ""                       => `the pattern "" has no step`
  "a\n["                   => `the pattern "a\u{a}[" is malformed`
  " größe\n"               => "accepted"
  "[99999999999999999999]" => "accepted"
}

// Adds to `written` each short pattern that begins with `start`, by printing one step at a time.
fn write_patterns(start: Str, size: Int, edit written: Set<Text>) {
  room = size - start.size
  words = all_texts(room)
    .filter(word => not word.is_empty() and word.chars.all(char => char is 'a' | '0' | '1'))
  names = words.map(word => if start.is_empty() { word } else { ".{word}" })
  indexes = words.filter_map(word => word.to_int()).map(index => "[{index}]")
  for step in names + indexes + [Text("[*]")] {
    if step.size <= room and written.add(start + step) {
      write_patterns(start + step, size, edit written)
    }
  }
}

test "a short text is accepted exactly when some steps print that way" {
  size = 6
  var written = Set<Text>()
  for start in ["", "**"] { write_patterns(start, size, edit written) }
  for text in all_texts(size) {
    expect (text, complaint(text) == "accepted") == (text, written.has(text))
  }
}

// A plan finds repeats by their texts, which is enough only if no two texts mean the same.
test "no two short texts are read as the same pattern" {
  var seen = Set<(Bool, List<Selector>)>()
  for text in all_texts(6) {
    pattern = parse(text) catch _ { continue }
    expect seen.add((pattern.starts_anywhere, pattern.selectors))
  }
}
