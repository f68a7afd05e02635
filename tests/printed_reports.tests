// Prints reports that hold a user's own text, which may have any characters in it.
import approx { Comparable, Pairs, Plan, Tolerance, compare, compare_under }
import ./support/helpers { report, report_under }
import ./support/records { named }

const hundredth = Tolerance { absolute: 0.01 }

// Its part's name comes from data, as it would for the entries of a map.
data Note { key: Text = "key", body: Text = "", style: Text = "" }

Note is Comparable {
  fn pair_parts(self, other: Note, edit pairs: Pairs) {
    pairs.exact(@key, @body, other.body)
    if @style != other.style { pairs.mismatch(@style, other.style) }
  }
}

test "a report is one line, whatever text is in it" {
  ending = each("\n", "\r\n", "\r", "\u{b}", "\u{c}", "\u{85}", "\u{2028}", "\u{2029}", "\u{1b}[E")
  odd = "a{ending}b"
  (left, right) = each(
    (Note { body: odd }, Note {}),
    (Note {}, Note { body: odd }),
    (Note { style: odd }, Note {}),
    (Note { key: odd, body: "x" }, Note { key: odd }),
  )

  expect not report(left, right, hundredth).chars.any(char => char.is_unsafe_to_print())
}

test "only the printed report is escaped, and none of it is cut" {
  long = "é\\ ".repeat(5000)
  left = Note { key: "a\tb", body: "{long}\r\n" }
  worst = compare(left, Note { body: "\n" }, hundredth) else panic("the notes were close")

  expect "{worst}" == `at a\u{9}b: ` + long + `\u{d}\u{a} vs \u{a}`
  expect worst.location() == "a\tb"
  expect worst.difference == :mismatch(left.body, "\n")
}

test "only the printed report escapes its pattern" {
  plan = Plan(Tolerance {}, [("a\nb", Tolerance {})])
  left = named("a\nb", F64.nan())

  expect report_under(left, left, plan) == `at a\u{a}b: NaN vs NaN under a\u{a}b`
  expect compare_under(left, left, plan)?.pattern() == "a\nb"
}
