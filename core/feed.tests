test "a line has six fields, and may keep its ending" {
  ending = each("", "\n", "\r\n")
  expect parse("Café au lait\t12\t9\tAnn Lee\t340\tf00d{ending}") == Line {
    page: "Café au lait",
    revision: 12,
    save: Save { parent: 9, editor: "Ann Lee", size: 340, fingerprint: "f00d" },
  }
}

expect parse("Tea\t1\t0\tann\t0\ta").save.parent is none

test "an empty fingerprint means hidden content, with any ending" {
  ending = each("", "\n", "\r\n")
  expect parse("Tea\t2\t1\tann\t5\t{ending}").save
    == Save { parent: 1, editor: "ann", size: 5, fingerprint: none }
}

test "a bad line is refused, with the reason" {
  expect parse([0xff]) fails :not_utf8
  expect parse("") fails :not_six_fields
  expect parse("Tea\t2\t1\tann\t5") fails :not_six_fields
  expect parse("Tea\t2\t1\tann\t5\ta\nTea\t3\t2\tann\t5\tb") fails :not_six_fields
  expect parse("Tea\t2\t1\tann\t5\ta\t") fails :not_six_fields
  expect parse("\t2\t1\tann\t5\ta") fails :no_page
  expect parse("Tea\t0\t1\tann\t5\ta") fails :bad_revision
  expect parse("Tea\t2\t1\t\t5\ta") fails :no_editor
}

test "a number is only digits, and fits in 63 bits" {
  bad = each("", "-1", "+1", " 1", "1.0", "x", "9223372036854775808")
  expect parse("Tea\t{bad}\t1\tann\t5\ta") fails :bad_revision
  expect parse("Tea\t2\t{bad}\tann\t5\ta") fails :bad_parent
  expect parse("Tea\t2\t1\tann\t{bad}\ta") fails :bad_size
}

test "any numbers in range read back" (revision: Revision, parent: Revision?, size: ByteCount) {
  line = parse("Tea\t{revision}\t{parent else 0}\tann\t{size}\ta")
  expect line.revision == revision and line.save.parent == parent and line.save.size == size
}

test "titles, names and fingerprints are kept byte for byte" {
  text = each(" ", " Ann Lee ", "Ann_Lee", "e\u{301}", "\u{feff}A", "0aF9".repeat(64))
  expect parse("{text}\t2\t1\t{text}\t5\t{text}\r\n") == Line {
    page: text,
    revision: 2,
    save: Save { parent: 1, editor: text, size: 5, fingerprint: text },
  }
}
