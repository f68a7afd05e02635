// Short texts, for the tests that try every one as a pattern or as a name.

// Every text of up to `size` of these characters, which has each kind that the grammar tells apart.
pub fn all_texts(size: Int) -> List<Text> {
  var texts: List<Text> = [""]
  for _ in 0..size {
    texts =
      [Text("")].list() + texts.flat_map(text => "a01*.[]".char_list().map(char => "{text}{char}"))
  }

  texts
}
