# Notes

## Open questions
- **What does a line look like?** The spec names the fields and no format. We take the six in the spec's order, with tabs between them.
- **How long is "quiet", and how old is "recent"?** The caller sets both. Lines carry no time, so the caller also gives the time of each call.
- **Does a replay have to be recognized after the service restarts?** We assume not. A digester lives in memory, so a new one digests whatever it's given.
- **When have editors "kept reversing each other"?** We say that it takes two editors, and three reversals between them, with at least one each way. Editors who take turns on one side aren't added together.
- **Should a page that never goes quiet get a digest anyway?** The spec gives no longest episode, so it waits until it's quiet or the caller flushes.

## Rules that must always hold
1. Every revision appears in exactly one digest, even if a recent part of the feed is replayed.
2. An edit counts as undone only when an earlier fingerprint returns.
3. What the page says now is never reported as undone.
4. Saves are never merged across a missing revision, and nobody is credited with another editor's save.
5. A page's digest doesn't depend on the order in which its lines arrived.
6. A page is digested when it has gone quiet, and not before, unless the caller flushes.
7. Nobody is said to be in a dispute unless they reversed someone who also reversed them.
