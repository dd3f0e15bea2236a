# Notes

## Open questions about the spec
- **Which file format?** The spec names none. This reads XLIFF 1.2, the usual format for bilingual
  files, with one sentence in each `<trans-unit>`. The corrections come in an XLIFF file too.
- **Is a doubtful case changed as well as commented on?** Here it isn't. Its translation stays, and
  the comment suggests the new one where that can be worked out.
- **How short is "very short"?** Here, three words or fewer.
- **Whose are a sentence's "own" numbers, codes and tags?** Here, those of its original. So a
  correction that adds, drops or converts one is written nowhere, not even where she made it.
- **Do two corrections compete for the sentences that they were made on?** Here they don't. Each of
  those was separately edited by a reviewer, so it gets its own correction.

## Rules that must always hold
1. Every changed sentence keeps exactly its own numbers, codes and tags.
2. A locked sentence, or one that a reviewer edited separately, is never overwritten.
3. When two corrections compete for a sentence, neither is applied.
4. A very short sentence is changed only where its neighbors match too.
5. No repeat is passed over in silence: it's corrected, right already, protected or commented on.
6. Nothing else in my files changes, and no file is ever left half written.
7. Running the command again finishes an interrupted run, and changes nothing after a complete one.
