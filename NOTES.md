# Notes

## Rules that must always hold
1. Every changed sentence keeps exactly its own numbers, codes and tags, including codes such as
   HX-200b and 4711-AB. Its old translation is kept beside it, with `--any-wording` too.
2. A locked sentence or segment, or one that has any of the review marks below, is never overwritten.
3. When two corrections compete for a sentence, neither is applied.
4. A very short sentence is changed only where its neighbors match too.
5. No repeat is passed over in silence, however its original is spaced: it's corrected, right
   already, protected or commented on.
6. Nothing else in my files changes, and no file is ever left half written. So writing or commenting
   on a segment never changes another segment's translation, comment, lock or review status, or what
   lies between segments.
7. Running the command again finishes an interrupted run, and changes nothing after a complete one.
8. Signing off a sentence in my copy alone, without changing it, never replaces a differently worded
   translation, and never undoes what an earlier run wrote.
9. Properly split segments get the same outcomes as they would as units of their own, on later runs
   too.
10. A file that an XML parser with namespaces could open still opens after a run.
11. A repeat never loses protected words, and its pairs of tags keep their placeholders unless I moved
    mine.

## Other rules
**Corrections**
- A correction belongs to the job's sentence with the same `<file original>`, languages, id, `mid`
  and original. The whole run is refused if there's no such sentence or several, or if the correction
  is empty, since a correction that was skipped might have competed with another. It's also refused
  if that sentence is reviewed in the job and reads differently there.
- Corrections compete only within one run, so a later run's can replace what an earlier run spread.
  Each corrected sentence gets its own, even where two compete for its repeats. One that can't be
  adapted to a sentence still competes with one that can. One that changes a value competes too, with
  the words that she wrote, wherever the original is hers but for spacing.
- A corrected sentence is set to `signed-off` when it's written. Its repeats keep their state, except
  that untranslated ones become `translated`, as does any target that was `new` or `needs-translation`.

**Wordings and approvals**
- A wording is a translation without the sentence's own numbers, codes and tags. A correction replaces
  her sentence's earlier wording, and brings the spelling and order of the values into line in a
  repeat that has her new one.
- An approval replaces no earlier wording, even if a run wrote what she approved. It brings the values
  into line in a repeat with her wording, unless a run wrote that repeat. Signing off a new copy
  unchanged is an approval too, even by a mark on the job's own unit. A correction that agrees with
  an approval does all that it would do alone.
- An approval is also outdated if it matches a new copy that was kept for the job's sentence. An
  outdated one fills in her own sentence if that's untranslated again, and stays outdated although
  that signs the sentence off, so that a second run changes nothing.
- The commonest wording is guessed only if nothing shows what she replaced, and a tie makes the
  repeats doubtful. A repeat that a correction replaces, or replaced earlier, counts as it was before.
  Other reviewed ones don't count. Nor do those that the correction can't be adapted to, unless that's
  only because a number is spelled in two ways there, and is whole or has her spelling in one of its
  places, or because a placeholder would enter or leave a pair of tags.
- A new copy is a target that copies its original, with the same inner spacing, and is marked as
  untranslated. Any other copy is a wording. A new copy that reads just as the correction would is
  already right, and keeps its state. One that's replaced is kept with `state="new"`.

**Which reason a comment gives**
- Of one correction's reasons, these come in order: the unit's split, the neighbors, whatever stops it
  from being adapted, another wording, a plural or an ending, a separator that would go back, a
  wording that's kept only because she changed nothing, protected words, and a tag that would be lost.
- A wording is kept only because she changed nothing if it's an approval's own and a run wrote it. For
  an outdated approval, that goes for her wording and her sentence's present one, and for any wording
  with `--any-wording`. The comment then says "translated differently", as for another wording.
- Where corrections agree but each is in doubt, the comment is about the first with one of the last
  two reasons, or else the first with a kept wording, or else the first of all. If that would say
  "translated differently", it's about the first correction that replaces any wording, if there is one.

**Protection**
- Locked means `translate="no"`, or an editor's `locked` attribute, on the unit, its target, its
  `<seg-source>` or anything around it, such as a group. So do tags with such a mark, or
  `<mrk mtype="protected">`, around all of a sentence's text. On the `<source>`, on or in an
  `<alt-trans>`, and on an editor's own element in the unit, only a `locked` attribute counts.
- A tag in an old translation that this program kept locks nothing. Nor does anything on or in the
  `<alt-trans>` in which it kept what the present translation replaced.
- Protected words include their numbers' spelling and their inner spacing, and have to stay in the same
  tag. So do those in a tag's code, as in a locked `<ph>` or a `<sub>`. A locked tag whose partner is
  in another sentence protects the text on that side of it.
- Reviewed, in the job and in CORRECTIONS, means `approved="yes"`; a state of `signed-off`, `final`,
  `x-reviewed`, `x-approved` or `x-proofread`; a unit's `status`, with any prefix, of `Proofread` or
  `Reviewer1Confirmed`; or a phase whose process has "review" or "proofread" in its name. The word
  "preview" doesn't count, and a capital starts a word, so PrintPreview isn't a review and GroupReview
  is. All but a `status` also count on anything around the unit.

**Repeats**
- Case and punctuation have to match. White space is all that Unicode calls so, including the no-break
  spaces U+00A0 and U+202F.
- Inside originals, any run of white space matches any other, also when a correction is tied to its
  sentence. A run doesn't reach across a tag, and numbers are read first.
- White space at either end of an original or a translation is ignored, even inside formatting, and
  each sentence keeps its own. A space between the text and a placeholder, or an empty pair of tags,
  is inner.
- Languages are compared as whole tags, so de isn't de-CH. Where a `<file>` has no target language,
  its targets' `xml:lang` gives it. Files that give none at all match each other.
- Numbers, codes and tags don't count as words. In scripts without spaces, two letters are one word.
- Neighbors are those in the same `<file>`, across units, and its start or end matches only another's.

**Values**
- A sentence's own numbers, codes and tags are those of its original. So a correction that adds,
  drops or converts one is written nowhere, not even where she made it.
- v2.1 is a code, and USB-C is a word. Digits and small letters belong to a code if an earlier part of
  it has a letter, so M8-20mm and 12V/5mm are codes. A code such as 4711-AB may follow a number or a
  dash, as in 2/4711-AB. A number may stand where a repeat has a code.
- The words of a compound such as X200-LED have to be in the original in the same case. "LED-lit" has
  the word LED, but USB-C and AC/DC are one word each. A unit that's attached to its number counts
  only with it, so "X200 12V" allows X200-12V and X200-12-V, but not X200-V. If a compound can be cut
  in several ways, the longest piece is taken first, and one of the original's own codes is never cut.
- A number is the same whichever separators it has. A date is three numbers. ½ is a number, but not
  the same as 0.5 or 1/2.
- A dash is a minus sign at the start of a word. In a translation it's also one after punctuation, or
  in a script without spaces, if the original has that negative number.
- A number is written with the separators that she used, or else as the repeat's translation had it.
  What she shows for it in one place goes for the others too. But if the translation spells it in two
  ways, she has to show a spelling for each place. Otherwise the repeat is doubtful, with no
  suggestion, unless the correction would leave it just as it is. A target that's a copy of its
  original shows no spelling, unless her correction keeps the original's words too.
- If she adds separators or uses other digits, as in 10.000 for 10000, so do the repeats whose number
  is as long and is laid out like her original's. A separator that she changed is changed only where
  it can mean the same, so her 2,5 for 2.5 shows nothing about 4.1.7 or 1.250.000.
- Getting the original's separator back is doubted only for a number that can be read two ways, which
  has one point or comma and exactly three digits after it, even 0.125. The form of a minus sign
  doesn't count, and a number that's there twice isn't doubted if both of its spellings stay as they
  were.
- A plural is in doubt if the word after a number is new there, and the number takes another form
  than hers. The forms are one and many, with the Slavic languages' further forms, and none in
  languages such as Japanese or Turkish.
- Letters that are joined to the end of a number or code are an ending: after ' or ’ in Turkish, a
  hyphen in Hungarian, or a colon in Finnish, even with a tag in between. A repeat with another value
  than hers there is doubtful, unless its translation already has that value with that ending. If she
  made the same correction on several values, each of them counts as hers.

**Tags**
- A tag is the same only if all of its attributes and its code are. Markup that's escaped, or in
  CDATA, outside of XLIFF's own tags is plain text.
- A repeat may lack pairs of tags that the corrected sentence has, and may have more or fewer tags
  around the whole of it, which stay in their order. But if she moved a placeholder from one end, the
  repeat needs just as many there. Any other difference in where the tags are makes it doubtful.
- A tag whose partner is in another sentence, or whose pair overlaps another, has to stay in order
  with its like and inside the same pairs. A repeat is doubtful if the correction would move one.
- A repeat that would be replaced without `--any-wording` is replaced even if its translation has a
  tag of its own, as when her sentence had the same one.

**Segments**
- A target may have its marks in any order, and the report follows the originals'. What lies outside
  the marks belongs to no sentence. A `<seg-source>` without marks splits nothing.
- A file is also refused if a segment's mark is in a tag's code, as in `<sub>`, or if a unit has a
  second `<seg-source>`.
- An entry is an element named `seg` in a split unit, outside its texts and any `<alt-trans>`, whose
  `id` is the `mid`. There `_x0020_` and a space are the same, so two `mid`s can't differ in just that.
- A lock on or in an entry, or in an `<alt-trans>` with a segment's `mid`, goes for that segment alone.
  A lock on a mark, or on a tag around marks, goes for what it encloses, in the original or the
  translation. A locked pair such as `<bx>` and `<ex>` locks each segment that starts inside it, and
  all the later ones if it starts between segments and ends inside one. The unit's other locks and
  review marks go for all its segments.
- A copy that this program wrote into a segment is a wording, as it would be in a unit of its own,
  even if its target is still new or its entry has no `conf`.
- A target that has a tag isn't blank. One that isn't missing or blank is split like its original if
  it has each mark once, and no others. If it isn't, its repeats are doubtful even where corrections
  compete.
- The entry of a filled-in repeat gets `conf="Translated"`, and other repeats keep theirs. A target's
  state changes only if it has one segment and no entry. A segment that's signed off in its
  `<alt-trans>` is reviewed for as long as that's there, even if it's edited.

**Files and comments**
- XLIFF's elements are those that have the same namespace prefix as the root. A file is refused if a
  document, phase, unit or target has another prefix for XLIFF. Any others are an editor's own.
- A tag in a new translation has the namespaces that it has in the job's original, even in her own
  sentence. A prefix that's missing is declared on the target, the segment's mark or the kept target.
  One with several meanings in the unit is declared on the new tags themselves. Such a declaration
  doesn't make a tag differ from its original's, and isn't in the report.
- A FILE that's a pipe or a device is refused even if it wouldn't change, but CORRECTIONS may be one.
- A file is saved by replacing it. That follows a symbolic link and keeps the file's permissions, but
  another hard link to it keeps the old text.
- A sentence has one comment from this program at most. A new one replaces it, and writing a
  correction removes it. A segment's comment begins as in "Segment 2: ".
