// Lets tests write saves and digests in a few words.

import ./digest { Digest }
import ./feed { Revision, Save }

// Makes a line from a revision, parent, editor, size and fingerprint with spaces between them.
pub fn line(page: Str, fields: Str) -> Text { "{page}\t{fields.replace(" ", "\t")}" }

pub fn saves_of(samples: [Str]) -> Map<Revision, Save> {
  Map.of(samples, fields => {
    parsed = feed.parse(line("Tea", fields))
    (parsed.revision, parsed.save)
  })
}

pub fn runs_of(digest: Digest) -> List<Text> {
  digest.runs.map(run => {
    gap = if run.is_after_gap { "gap, " } else { "" }
    fate = if run.undone is some(undo) { " undone by {undo.by} to {undo.back_to}" } else { "" }
    "{gap}{run.editor} {run.revisions}{fate}"
  })
}
