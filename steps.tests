import ./tests/support/texts { all_texts }

test "a short name needs a dot exactly when its first label is a name" {
  for name in all_texts(6) {
    var labels = List<Label>()
    add_labels(edit labels, name)
    expect (name, needs_dot(name)) == (name, labels is [:name(_), ..])
  }
}
