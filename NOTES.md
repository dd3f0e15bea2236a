# Notes

## Open questions
None.

## Rules that must always hold
1. Every changed sentence keeps exactly its own numbers, codes and tags, including codes such as
   HX-200b and 4711-AB.
2. A locked sentence or segment, or one that has any of the review marks below, is never overwritten.
3. When two corrections compete for a sentence, neither is applied.
4. A very short sentence is changed only where its neighbors match too.
5. No repeat is passed over in silence, however its original is spaced: it's corrected, right
   already, protected or commented on.
6. Nothing else in my files changes, and no file is ever left half written.
7. Running the command again finishes an interrupted run, and changes nothing after a complete one.
8. Signing off a sentence in my copy alone, without changing it, never replaces a differently worded
   translation, and never undoes what an earlier run wrote.
9. Writing or commenting on a segment never changes another segment's translation, comment, lock or
   review status, or what lies between segments.
10. Properly split segments get the same outcomes as they would as units of their own, on later runs
    too.
11. A sentence that's rewritten because of `--any-wording` keeps its old translation beside it.
12. Apart from review marks around a unit, and rules that were added since, a run without
    `--any-wording` gives the same report and the same files as before there was such an option.
13. A file that an XML parser with namespaces could open still opens after a run.
14. A repeat never loses protected words, and its pairs of tags keep their placeholders unless I moved
    mine.

## Other rules
**Corrections**
- A corrected sentence gets its own correction, even where two compete for its repeats.
- A correction belongs to the job's sentence with the same `<file original>`, languages, id, `mid`
  and original. The whole run is refused if there's no such sentence or several, or if the correction
  is empty, since a correction that was skipped might have competed with another.
- The run is also refused if that sentence is reviewed in the job and reads differently there. To
  revise an earlier correction, edit that sentence in the job as well.
- A corrected sentence is set to `signed-off` when it's written. Its repeats keep their state, except
  that untranslated ones become `translated`, as does any target that was `new` or `needs-translation`.
- Where corrections agree but each is in doubt, the reason is that of the one that came nearest to
  being written: protected words or a lost tag, then an approval's, and else the first correction's.
- Corrections compete within one run. A later run's can replace what an earlier run spread.
- A correction that can't be adapted to a sentence still competes with one that can. One that changes
  a value competes too, with the words that she wrote, wherever the original is hers but for spacing.

**Protection**
- Locked means `translate="no"`, or an editor's `locked` attribute, on the unit, its target or
  anything around it, such as a group. Such an attribute on an editor's own element in the unit counts
  too. So do tags with such a mark, or `<mrk mtype="protected">`, around all of a sentence's text.
  A tag in an old translation that this program kept locks nothing.
- Protected words include their numbers' spelling and their inner spacing, and have to stay in the same
  tag. So do those in a tag's code, as in a locked `<ph>` or a `<sub>`. A locked tag whose partner is
  in another sentence protects the text on that side of it.
- Reviewed, in the job and in CORRECTIONS, means `approved="yes"`; a state of `signed-off`, `final`,
  `x-reviewed`, `x-approved` or `x-proofread`; a unit's `status`, with any prefix, of `Proofread` or
  `Reviewer1Confirmed`; or a phase whose process has "review" or "proofread" in its name.
- A review mark on a group, or on anything else around a unit, counts for the unit, split or not, in
  the job and in CORRECTIONS. A `status` counts only on the unit itself.
- The word "preview" doesn't make a phase a review. A capital starts a word, so PrintPreview isn't a
  review, and GroupReview is.
- An edit with none of these marks isn't known to be a reviewer's, but it normally makes the sentence
  doubtful, as translated differently. `--any-wording` replaces it.

**Repeats**
- Case and punctuation have to match. White space is all that Unicode calls so, including the no-break
  spaces U+00A0 and U+202F.
- Inside originals, any run of white space matches any other, also when a correction is tied to its
  sentence. A run doesn't reach across a tag, a missing space is a difference, and numbers are read
  first. Inside translations, spacing is part of the wording.
- White space at either end of an original or a translation is ignored, even inside formatting, and
  each sentence keeps its own. A space between the text and a placeholder, or an empty pair of tags,
  is inner.
- Languages are compared as whole tags, so de isn't de-CH. Where a `<file>` has no target language,
  its targets' `xml:lang` gives it. Files that give none at all match each other.
- Numbers, codes and tags don't count as words. In scripts without spaces, two letters are one word.
- Neighbors are those in the same `<file>`, across units, and its start or end matches only another's.
  A unit or segment whose original has only tags or white space is nobody's neighbor.
- If the job's own sentence is reviewed or untranslated, and nothing shows what she replaced, it's
  taken to be the commonest wording among the repeats. A tie makes them doubtful. A repeat that a
  correction replaces, or replaced earlier, counts as it was before. Other reviewed ones don't count.
  Nor do those that the correction can't be adapted to, unless that's only because a number is spelled
  in two ways there, and is whole or has her spelling in one of its places, or because a placeholder
  would enter or leave a pair of tags.
- Approving a translation that an earlier run wrote replaces no wording either.
- A wording leaves out the sentence's own numbers, codes and tags. So even an approval brings their
  spelling and order into line in a repeat that's otherwise worded the same. But if a run wrote that
  repeat, it's doubtful, as translated differently.
- An approval is outdated if it matches an old translation, or a new copy, that was kept for the job's
  sentence. In a repeat with her wording or her sentence's present one, or in any with `--any-wording`,
  a doubt of a plural or a separator is then given ahead of "translated differently".
- An outdated approval fills in her own sentence if that's untranslated again. It stays outdated
  although that signs the sentence off, so that a second run changes nothing.
- An untranslated repeat is filled in. Its target is missing or blank, or is a copy of its original
  with a state of `new` or `needs-translation`. A copy has the original's inner spacing too. With any
  other state, or none, a copy is a wording.
- Signing off such a new copy unchanged is only an approval, even by a mark on the job's own unit. A
  new copy that reads just as the correction would is already right, and keeps its state.
- When a new copy is replaced, its `<alt-trans>` keeps it with `state="new"`.

**With `--any-wording`**
- A correction replaces any wording and any spacing of a repeat, even where nothing shows which wording
  she replaced. The repeat is written like any other, and counts as corrected.
- Every other reason for doubt stands, and is the one that's given.
- A repeat that would be replaced without the option too is replaced even if its translation has a tag
  of its own, as when her sentence had the same one.
- The option does nothing for an approval, including that of a new copy. Where an approval and a
  correction agree, the correction still replaces any wording, or else gives its own reason not to.

**Values**
- A sentence's own numbers, codes and tags are those of its original. So a correction that adds,
  drops or converts one is written nowhere, not even where she made it.
- v2.1 is a code, and USB-C is a word. A number may stand where a repeat has a code.
- Digits and small letters belong to a code if an earlier part of it has a letter, so M8-20mm and
  12V/5mm are codes. A code such as 4711-AB may follow a number or a dash, as in 2/4711-AB.
- The words of a compound such as X200-LED have to be in the original in the same case. "LED-lit" has
  the word LED, but USB-C and AC/DC are one word each. A unit that's attached to its number counts
  only with it, so "X200 12V" allows X200-12V and X200-12-V, but not X200-V.
- If a compound can be cut in several ways, the longest piece is taken first. One of the original's
  own codes is never cut.
- A number is the same whichever separators it has, so 1,500 and 1.500 aren't told apart. It's written
  with those that she used, or else as the repeat's translation had it. If neither shows how, the
  repeat is doubtful. A date is three numbers. ½ is a number, but not the same as 0.5 or 1/2.
- What she shows for a number in one place goes for it in the others too. But if the repeat's
  translation spells it in two ways, she has to show a spelling for each place. Otherwise the repeat is
  doubtful, with no suggestion, unless the correction would leave it just as it is.
- A dash is a minus sign at the start of a word. In a translation it's also one after punctuation, or
  in a script without spaces, if the original has that negative number.
- If she adds separators or uses other digits, as in 10.000 for 10000, so do the repeats whose number
  is as long and is laid out like her original's.
- A separator that she changed is changed only where it can mean the same. So her 2,5 for 2.5 shows
  nothing about 4.1.7 or 1.250.000.
- A number with one point or comma and exactly three digits after it, even 0.125, can be read two
  ways. If a repeat's translation spells it otherwise than its original, and the correction would put
  the original's spelling back, the repeat is doubtful and gets a suggestion. Any other reason comes
  first. The form of a minus sign doesn't count, and a number that's there twice isn't doubted if both
  of its spellings stay as they were.
- A target that's a copy of its original shows no spelling, unless her correction keeps the original's
  words too.
- A tag is the same only if all of its attributes and its code are. Markup that's escaped, or in
  CDATA, outside of XLIFF's own tags is plain text.
- A repeat may lack pairs of tags that the corrected sentence has, and may have more or fewer tags
  around the whole of it, which stay in their order. But if she moved a placeholder from one end, the
  repeat needs just as many there. Any other difference in where the tags are makes it doubtful.
- A tag whose partner is in another sentence, or whose pair overlaps another, has to stay in order
  with its like and inside the same pairs. A repeat is doubtful if the correction would move one.
- A plural is in doubt if the word after a number is new there, and the number takes another form
  than hers. The forms are one and many, with the Slavic languages' further forms, and none in
  languages such as Japanese or Turkish. Other forms, such as Arabic's, aren't known.
- In English and French, a repeat is doubtful if its number would get a wrong ending, as in 2st.
- Letters that are joined to the end of a number or code are an ending: after ' or ’ in Turkish, a
  hyphen in Hungarian, or a colon in Finnish, even with a tag in between. A repeat with another value
  than hers there is doubtful, as for a plural, unless its translation already has that value with that
  ending. If she made the same correction on several values, each of them counts as hers.

**Segments**
- Each `<mrk mtype="seg">` in a `<seg-source>` is a sentence, and its translation is the target's mark
  with that `mid`, in any order. What lies outside the marks belongs to no sentence. A `<seg-source>`
  without marks splits nothing. The report follows the originals' order.
- A file is refused if a `<seg-source>` has marks that lack a `mid`, share one, or are nested in each
  other or in a tag's code, as in `<sub>`. So it is if a unit has a second `<seg-source>`, or if a
  locked or reviewed entry in a split unit names no segment.
- An entry is an element named `seg` in a split unit, outside its texts and any `<alt-trans>`, whose
  `id` is the `mid`. There `_x0020_` and a space are the same, so two `mid`s can't differ in just that.
- A lock on or in an entry, or in an `<alt-trans>` with a segment's `mid`, goes for that segment alone.
  So does an entry's `conf` of `ApprovedTranslation` or `ApprovedSignOff`, which means reviewed.
- A lock or review mark on the unit, its target or anything around it goes for all its segments, as
  does a lock on any other element of an editor's own.
- A lock on a mark, or on a tag around marks, goes for what it encloses, in the original or the
  translation. A locked pair such as `<bx>` and `<ex>` locks each segment that starts inside it, and
  all the later ones if it starts between segments and ends inside one.
- A copy of its original is also untranslated if its entry has no `conf`. But a copy that this program
  wrote into a segment is a wording, as it would be in a unit of its own.
- A missing or blank target is made from all that the `<seg-source>` has outside its marks, with the
  other segments empty. A target that has a tag isn't blank.
- Any other target must have each mark once, and no others. If it doesn't, each unprotected repeat in
  the unit is doubtful, with no suggestion, even where corrections compete. A correction that was made
  in or on such a unit refuses the run.
- A segment's old translation is kept in an `<alt-trans>` with its `mid`. When a segment that she
  corrected is written, its entry gets `conf="ApprovedTranslation"`. That of a filled-in repeat gets
  `Translated`, and other repeats keep theirs.
- A target's state changes only if it has one segment and no entry. Where neither can show that she
  corrected a segment, the `extradata` of its `<alt-trans>` ends in " signed-off". The segment is then
  reviewed for as long as that's there, even if it's edited.

**Files**
- XLIFF's elements are those that have the same namespace prefix as the root. A file is refused if a
  document, phase, unit or target has another prefix for XLIFF. Any others are an editor's own.
- A tag in a new translation has the namespaces that it has in the job's original, even in her own
  sentence. A prefix that's missing is declared on the target, the segment's mark or the kept target.
  One with several meanings in the unit is declared on the new tags themselves. Such a declaration
  doesn't make a tag differ from its original's, and isn't in the report.
- A FILE that's a pipe or a device is refused, even if it wouldn't change. A dry run may read one, and
  CORRECTIONS may be one.
- A file is saved by replacing it. That follows a symbolic link and keeps the file's permissions, but
  another hard link to it keeps the old text.

**Comments**
- A sentence has one comment from this program at most. A new one replaces it, and writing a
  correction removes it.
- Each segment has its own comment, which begins as in "Segment 2: ".
