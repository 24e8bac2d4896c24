// Reads the lines of the feed.

pub type Revision = Int where it >= 1
pub type ByteCount = Int where it >= 0

// One save of a page, which is filed under its revision. The save that creates a page has no
// parent, and one whose content is hidden has no fingerprint.
pub data Save { parent: Revision?, editor: Text, size: ByteCount, fingerprint: Text? }

pub data Line { page: Text, revision: Revision, save: Save }

pub table BadLine | message: Str {
  not_utf8        | "the line isn't UTF-8"
  not_six_fields  | "the line doesn't have six fields with tabs between them"
  no_page         | "the page is empty"
  bad_revision    | "the revision isn't a whole number from 1 to 2^63-1"
  bad_parent      | "the parent isn't a whole number from 0 to 2^63-1"
  no_editor       | "the editor is empty"
  bad_size        | "the size isn't a whole number from 0 to 2^63-1"
}

spec fn fields_of(bytes: [u8]) -> [[u8]] {
  without_last(without_last(bytes, '\n'), '\r').parts('\t')
}

spec fn without_last(bytes: [u8], byte: u8) -> [u8] {
  if bytes.last() == byte { bytes[..bytes.size - 1] } else { bytes }
}

// Says that the fields are the line's, with its texts byte for byte.
spec fn are_fields_of(line: Line, fields: [[u8]]) -> Bool {
  fields.size == 6
    and fields[0] == line.page.bytes
    and fields[1].parse_digits(10) == line.revision
    and fields[2].parse_digits(10) == (line.save.parent else 0)
    and fields[3] == line.save.editor.bytes
    and fields[4].parse_digits(10) == line.save.size
    and fields[5] == (line.save.fingerprint else "").bytes
    and fields[5].is_empty() == (line.save.fingerprint is none)
}

spec fn are_readable(fields: [[u8]]) -> Bool {
  fields.size == 6
    and (every field in fields[..5] { field.size > 0 })
    and fields[1].parse_digits(10) is some(revision)
    and revision >= 1
    and fields[2].parse_digits(10) is not none
    and fields[4].parse_digits(10) is not none
}

// Reads a page, revision, parent, editor, size and fingerprint, with tabs between them. An empty
// fingerprint means that the content is hidden.
pub fn parse(bytes: [u8]) -> Line fails BadLine {
  claim succeeds == (is_utf8(bytes) and are_readable(fields_of(bytes)))
  claim if succeeds { are_fields_of(result, fields_of(bytes)) }

  text = bytes.utf8() else fail :not_utf8
  fields = text.trim_suffix("\n").trim_suffix("\r").split('\t').list()
  [page, revision, parent, editor, size, fingerprint] = fields else fail :not_six_fields

  // Two blanks would be equal, and so pass for one page or one editor.
  if page.is_empty() { fail :no_page }
  if editor.is_empty() { fail :no_editor }

  Line {
    page,
    revision: parse_revision(revision) else fail :bad_revision,
    save: Save {
      parent: Revision.of(parent.parse_digits(10) else fail :bad_parent),
      editor,
      size: size.parse_digits(10) else fail :bad_size,
      fingerprint: if fingerprint.is_empty() { none } else { fingerprint },
    },
  }
}

fn parse_revision(text: Str) -> Revision? { Revision.of(try text.parse_digits(10)) }
