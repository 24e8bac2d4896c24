// Lets tests write saves and digests in a few words.

import ./digest { Digest }
import ./feed { Revision, Save }

// Lines are written with spaces in place of their tabs.
pub fn tabbed(line: Str) -> Text { line.replace(" ", "\t") }

// Each sample is a line without its page.
pub fn saves_of(samples: [Str]) -> Map<Revision, Save> {
  Map.of(samples, fields => {
    parsed = feed.parse(tabbed("Tea {fields}"))
    (parsed.revision, parsed.save)
  })
}

pub fn runs_of(digest: Digest) -> List<Text> {
  digest.runs.map(run => {
    gap = if run.is_after_gap { "gap, " } else { "" }
    fate = if run.undone is some(undo) { " undone by {undo.by} to {undo.back_to}" } else { "" }
    "{gap}{run.editor} {run.revisions}{fate}"
  })
}
