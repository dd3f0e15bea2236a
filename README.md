# spread

A reviewer fixes one translated sentence, knowing that it recurs forty times in the job. `spread`
carries her correction to the others. It reads XLIFF 1.2 files, which pair each original sentence with
its translation. It finds the *repeats* of her sentence, including those that differ only in numbers,
product codes, formatting tags or spacing, and writes in the correction with each one's own values.

It leaves locked and reviewed sentences alone. Where it's in doubt, or two corrections compete, it adds
a comment and keeps the translation. The main rules on what it may overwrite are [proved](#whats-proved).
Reading XLIFF and fitting a correction to each repeat are [only tested](#whats-only-tested), and have
known [limits](#limits).

## An example
The job in example/manual.xlf has nine sentences, translated from English into German. This is the
first:

```xml
<trans-unit id="1">
  <source>Tighten the <g id="1">X200</g> bolts to 2.5 Nm.</source>
  <target>Die <g id="1">X200</g>-Bolzen auf 2,5 Nm drehen.</target>
</trans-unit>
```

The reviewer wants "Schrauben" and "anziehen". She corrects the sentence in her own copy,
example/corrections.xlf, and signs it off:

```xml
<trans-unit id="1">
  <source>Tighten the <g id="1">X200</g> bolts to 2.5 Nm.</source>
  <target state="signed-off">Die <g id="1">X200</g>-Schrauben mit 2,5 Nm anziehen.</target>
</trans-unit>
```

She also corrects sentence 2, "Open", from "Offen" to "Öffnen".

To try it, run `stet build` in this folder, which writes the program to tmp/main. It updates a job in
place, so give it a copy:

```console
$ cp example/manual.xlf tmp/manual.xlf
$ tmp/main example/corrections.xlf tmp/manual.xlf
tmp/manual.xlf: 1: corrected: Die <g id="1">X200</g>-Schrauben mit 2,5 Nm anziehen.
tmp/manual.xlf: 2: corrected: Öffnen
tmp/manual.xlf: 3: corrected: Die <g id="2">AB-7</g>-Schrauben mit 12,75 Nm anziehen.
tmp/manual.xlf: 4: corrected: Öffnen
tmp/manual.xlf: 5: corrected: Die M8-Schrauben mit 4 Nm anziehen.
tmp/manual.xlf: 6: locked
tmp/manual.xlf: 7: reviewed separately
tmp/manual.xlf: 9: doubtful: The correction of manual#2 wasn't applied, because this sentence is very short, and its neighbors aren't the same. Suggested: “Öffnen”
5 corrected, 1 locked, 1 reviewed separately, 1 doubtful
```

In tmp/manual.xlf, sentence 3 now has her words with its own tag, code and number. Its old translation
is kept beside it:

```xml
<trans-unit id="3">
  <source>Tighten the <g id="2">AB-7</g> bolts to 12.75 Nm.</source>
  <target>Die <g id="2">AB-7</g>-Schrauben mit 12,75 Nm anziehen.</target>
  <alt-trans alttranstype="previous-version" origin="spread" extradata="7efd35d206c3f6c3"><target>Die <g id="2">AB-7</g>-Bolzen auf 12,75 Nm drehen.</target></alt-trans>
</trans-unit>
```

Sentences 4 and 9 both say "Open". Sentence 4 stands between two sentences about bolts, as hers does,
so it was corrected. Sentence 9 follows "Status", where the word may mean something else, so it only
got a comment:

```xml
<trans-unit id="9">
  <source>Open</source>
  <target>Offen</target>
  <note from="spread">The correction of manual#2 wasn't applied, because this sentence is very short, and its neighbors aren't the same. Suggested: “Öffnen”</note>
</trans-unit>
```

Running the program again on that file changes nothing.

## Running it on your own job
The program calls itself `spread`, and its command line is:

    spread [--dry-run] [--any-wording] CORRECTIONS FILE...

CORRECTIONS is an XLIFF file in which the reviewer has fixed some sentences and marked them as
reviewed, as by `state="signed-off"` or `mq:status="Proofread"`. NOTES.md lists the marks, and one on
a group goes for all its sentences, here and in the job. CORRECTIONS can be an excerpt, a copy of one
of the job's files, or that file itself. **Every reviewed sentence in it counts as a correction.** The
FILEs are the job, and are updated in place, so only a dry run accepts a pipe as one. Name all of them
in one run, including those that the corrections were made on.

With `--dry-run`, it prints the report but changes no file. With `--any-wording`, it also corrects
[repeats that were translated differently](#one-wording-throughout).

Each corrected sentence and each repeat has one of these outcomes:

| Outcome | What happens to the sentence |
|-|-|
| corrected | It gets the correction. Its old translation is kept beside it, in an `<alt-trans>`. |
| already right | It stays as it is. It's counted, but not listed. |
| locked, reviewed separately | It stays as it is, and gets no comment. |
| competing | Two corrections would give it different translations. It gets a `<note>`, and neither of them. |
| doubtful | It keeps its translation, and gets a `<note>` with the reason and, where possible, a suggestion. |

The exit code is 0 when the run is complete, whether or not it left comments. It's 2 if the input was
refused, and then no file has changed. It's 3 if a file couldn't be saved or the report couldn't be
printed, and then running the command again finishes the job.

## The finer points
A *wording* is a translation without its own numbers, codes and tags. NOTES.md has further rules.

### When a repeat is doubtful
A repeat is doubtful if:
- its unit's translation isn't split into the same segments as its original;
- it has three words or fewer, and the sentences before and after it aren't repeats of those around
  the corrected one, looking past any that have only tags or white space;
- it was translated differently from the sentence that she corrected, perhaps for its context, or its
  translation is spaced differently, unless she gives `--any-wording`;
- the word right after its number would change, and may need another plural form than hers, as 1 does
  for her "5 Dateien" (other wrong plurals are missed, as [Limits](#limits) says);
- its number or code may need another ending, as 2 does for her 1st, and 6 for her Turkish 5'te;
- its "2.750 kg" would get the original's separator back, as "2,750 kg";
- nothing shows how to write its number, as when it has both "2,5 Nm" and "Abschnitt 2.5";
- its values can't be placed for certain, as with a tag among its words that hers doesn't have;
- a placeholder would move into or out of a pair of tags, compared with its original, and she didn't
  make that same move;
- the correction doesn't have the same numbers, codes and tags as its own original;
- or the correction would change or drop text in a tag that's protected, locked or `translate="no"`.
  That has to stay as the repeat's translation has it, or as its original does if the translation
  lacks the tag. Her own sentence still gets what she wrote.

An untranslated repeat is filled in. Its target is missing or blank, or is a copy of its original with
a state of `new` or `needs-translation`.

### Approvals and second thoughts
A sentence that she signs off in her copy alone, without changing it, is an approval. It fills
untranslated repeats and competes with other corrections, but a repeat that's translated differently
keeps its translation, and is doubtful. So does one that an earlier run wrote.

It's an approval too if her copy is out of date: the job's sentence now reads otherwise, but hers
matches an old translation that the program kept for it. That replaces no translation at all, not even
a number's spelling, and her own sentence is doubtful like its repeats. **To go back to an old
translation on purpose, she edits and signs off that sentence in the job too.** Repeats that
still doubt the wording then need `--any-wording`.

**Where the job's own sentence is marked as reviewed, an approval can't be told from a correction.**
That's so when CORRECTIONS is one of the job's files, unless the target is still an untranslated copy
of its original. She's then taken to have replaced the commonest wording among the repeats, and those
that have it are rewritten.

To revise an earlier correction, she edits that sentence in the job as well as in her copy, or else the
run is refused. The commonest wording is guessed then too, so try a dry run first.

### Product codes
A product code has a digit somewhere after a letter, as in X200, AB-7/C, HX-200b or i7-9700k, or it
starts with four or more digits, a hyphen and two or more capitals, as in 4711-AB. 12V, 24-V, 5mm and
5-10mm are numbers with units. **Nothing can settle whether 200X, 750-352, iX-500 or Gen-2 is a
code,** so these are read as numbers and words. Their letters aren't checked in a correction, and a
sentence with other letters there isn't a repeat.

A translation may join its original's numbers, codes and whole words with hyphens, in any order. So
ISO-9001-Zertifikat holds the number of "ISO 9001", and X200-LED the code of "X200 LED". But X200-B
is another code if the original has no B, and "HX 200" isn't HX-200.

### One wording throughout
With `--any-wording`, a repeat isn't doubtful just because it was translated or spaced differently,
even where nothing shows which wording she replaced. It's corrected like any other repeat: it gets its
own values, its old translation is kept beside it, and this program's earlier comment on it goes. So
she can run the job as usual, read the comments, and then run it again with the option. It works for
segments, and in a dry run.

A repeat that only the option would replace is doubtful if its translation has a tag that isn't exactly
one of its original's, such as a translated footnote or a localized link, since that would be lost.

Every other reason for doubt still stands, and is then the one that's given. Locked and reviewed
sentences stay as they are, and corrections still compete. **An approval replaces no other wording,
even with the option.** But if CORRECTIONS is one of the job's files, each reviewed sentence in it is
taken for a correction, as above, and replaces every wording of its repeats. Try a dry run first.

### Segments
A `<trans-unit>` is one sentence, unless its `<seg-source>` splits it. Then each `<mrk mtype="seg">` is
a sentence under the same rules, and its translation is the target's mark with the same `mid`. Segment
2 of unit 7 is `7/2` in the report, and has its own comment, and an `<alt-trans>` with its `mid`.

An entry such as `<sdl:seg id="2" conf="Translated" locked="true"/>` speaks for its segment alone. A
`conf` of `ApprovedTranslation` or `ApprovedSignOff` means reviewed, so that's how to mark one segment
as a correction. A copy of the original whose entry has no `conf` is untranslated.

When her own segment is written, its entry gets `conf="ApprovedTranslation"`. If it has no entry and
shares its target with other segments, its `<alt-trans>` records that it's reviewed, by an `extradata`
that ends in " signed-off". A missing or blank target is made from the `<seg-source>`, with the other
segments empty.

The run is refused if a correction was made in or on a unit whose translation isn't split like its
original, if segments are nested, lack a `mid` or share one, or if a locked or reviewed entry names no
segment.

## Limits
These are known faults and gaps. The proofs don't rule them out, so read the report after a run.

**A translation that should stay can be overwritten**
- Review marks other than those in NOTES.md don't protect a sentence.
- A segment that's marked as reviewed only in its `<alt-trans>` loses that if an editor drops the
  `<alt-trans>`.
- An outdated copy is known only by the old translations that the program kept. If an editor dropped
  them, or hers was replaced by hand, her unchanged sign-off counts as a correction.
- Where the commonest wording is guessed, a lone repeat that was translated differently on purpose is
  overwritten. It's also guessed when her own sentence was untranslated.
- An old sign-off spreads. If her copy has a sentence that was already signed off in the job, it counts
  as a correction though she never touched it, and with `--any-wording` it replaces every wording.
- A group's review mark beats its unit's own. In an approved group of CORRECTIONS, a unit is a
  correction even if it has `approved="no"` and `state="needs-translation"`.
- A revised correction can go to just the wrong repeats, since the commonest wording is then guessed.
  If her first one changed two repeats and left comments on three that share another wording, those
  three are overwritten, and the two are doubtful.
- An undo by hand doesn't last. If someone puts a repeat's old text back without a review mark, the
  same command overwrites it again.
- `--any-wording` overwrites a repeat that was translated differently on purpose, or that a reviewer
  edited without marking it.
- The outer `<file>`'s languages go for all that's in it. So with `--any-wording`, German replaces a
  target that has `xml:lang="fr"`, or one in a French XLIFF document that's embedded in the header.

**A wrong number or code can be written without a comment**
- Separators aren't checked against the language. An English "1,500 kg" that she leaves in German goes
  into her own sentence, and its comma into untranslated repeats. With `--any-wording`, "2,750 kg" also
  replaces a right "2,75 t".
- Equal numbers in a sentence are spelled alike, unless its translation spells them differently. So her
  decimal comma goes into "section 2.5" beside 2.5 Nm, and "1000 turns" becomes 1,000 beside 1.000 mm.
- A target that's still in English counts as translated if it differs from its original at all, even by
  a space or an outer tag. `--any-wording` then writes its 1,500 into German, where that means 1.5.
- A leading point, or a minus sign after a quote, isn't read as part of an original's number. So her
  slip "5 mm" for ".5 mm" gives "8 mm" for ".8 mm", and her `„5“` for `"-5"` turns a right `„-8“` into
  `„8“`.
- A time of day is just a number. Her "12 Uhr" for "12 pm" gives "6 Uhr" for an untranslated "6 pm",
  and with `--any-wording` that replaces a right "18 Uhr".
- The letters of 200X and its like aren't checked, so her slip "200Y" is spread, as 300Y for 300X.

**Wrong words can be written without a comment**
- Only the word right after a number is checked for its plural. So with `--any-wording`, her "5 neue
  Dateien" turns a right "1 neue Datei" into "1 neue Dateien".
- Not every language's plurals are known. Her French "3 mètres" gives "1,5 mètres", and her Romanian
  "5 fișiere" gives "25 fișiere", without "de". Arabic's dual isn't known either.
- Of the other grammar around a value, only English and French ordinals, and Turkish, Hungarian and
  Finnish endings are known. So her "a 5 mm set" gives "a 8 mm set", and an ending on a unit, as in
  5 kg'dan, isn't checked.
- If a repeat starts or ends with a placeholder that her sentence lacks, a space that only its
  translation has beside it is lost. So `<x id="1"/> files saved` becomes `<x id="1"/>files were saved`.
- When an untranslated repeat is filled in, a footnote in its `<sub>` stays in the original's language,
  though the sentence is set to `translated`.
- A unit's `maxwidth` is ignored, so a correction may be too long for it.
- `%s` counts as a word. So "Open %s in %s" isn't very short, and is corrected whatever its neighbors
  are.

**Some repeats aren't found, and are neither reported nor commented on**
- A missing space is a difference, so "7Nm" doesn't repeat "7 Nm". So is white space on both sides of
  a tag where hers has one run.
- A sentence with an extra placeholder and a space at one end isn't a repeat.
- A version such as 6.1.7601 is read as a date, so it doesn't repeat 10.0.19045.
- "2 100 mm strips" is read as 2100, so it doesn't repeat "2 50 mm strips".
- "1500-VA" is read as a code, so it doesn't repeat "500-VA", which is a number and a unit. Nothing can
  settle which it is.
- A sentence with a tag inside a code, or before a range's dash, isn't a repeat.
- In an original, 为-5 doesn't repeat 为5.

**A right correction can be held back, or a comment can be needless**
- A correction that adds a zero counts as changing a value, and is written nowhere. That goes for
  "0,5 mm" for ".5 mm", and 04.03.2026 for 3/4/2026.
- A translation that changes what's in a tag, such as a picture's text in `<sub>`, or that turns an
  original's 为-5 into "at -5", also counts as changing a value.
- Making one correction twice can stop it. If she makes it on "20 by 30 mm" and on "40 by 40 mm", the
  two compete for "50 by 60 mm", which gets a comment even if it's right already.
- A comment stays once its sentence is right, until the program next writes or comments there.

**A whole run can be refused**
- Files have to be UTF-8, and XLIFF 2 is refused.
- One reviewed sentence of CORRECTIONS that has no translation refuses the run. That's so even if its
  original is blank too, or it's a `translate="no"` unit in an approved group.

**Some jobs are slow**

The job is held in memory. With only a few different corrections for each sentence, 100,000 sentences
take a few seconds and 300 to 500 MB. But thousands of different ones for one sentence can take
minutes, as when a half-reviewed table is both CORRECTIONS and the job.
- If the table's translations convert their measures, such as inches to millimeters, 8,000 rows take
  some 3 seconds, and 40,000 take one to three minutes.
- If each row has four numbers of mixed kinds, such as 152, 120.8, -14 and 9,315.14, then even with
  nothing converted, 8,000 rows take 20 to 40 seconds, and 40,000 can take over three minutes.

## What's proved
A proved rule holds for every job, where a test tries only some. Stet's compiler checks the proofs.

They have two bounds. First, they say nothing of a run that panics, that is, stops on an internal
error. Second, they start from the sentences as the program read them. So "locked" below means found to
be locked, and likewise for a repeat, a number and the other terms. Finding those is
[only tested](#whats-only-tested), as is what one correction, on its own, would give a repeat. **So it
isn't proved that a new translation is right.**

Below, a correction *reaches* its own sentence and its repeats, apart from very short repeats with
other neighbors, and repeats that have a correction of their own.

**Locked and reviewed sentences are left alone.** They're neither rewritten nor commented on, and no
other sentence is passed over as locked or reviewed.

**When two corrections compete, neither is applied.** A sentence is rewritten only if every correction
that reaches it gives that same translation. A sentence that she corrected gets only her correction of
it, and the program never decides to sign off any other.

**A very short repeat is rewritten only if its neighbors match.** Those are the nearest sentences in
its document that have text.

**No correction and no repeat is forgotten.**
- Unless the run is refused, each reviewed sentence of CORRECTIONS is tied to the one sentence of the
  job that has its document, id, `mid`, languages and original.
- Each corrected sentence, and each repeat of one in the same languages, gets exactly one outcome. No
  other sentence gets any.
- A repeat that isn't locked, reviewed or already right is rewritten or gets a comment.
- A sentence counts as already right only if it has what a correction gives it, and all those that
  reach it agree.

**A correction isn't held back without a reason.**
- Two corrections compete only if they would give a sentence different translations, or if one can be
  fitted to it and the other can't.
- If a unit's translation isn't split like its original, each repeat there that isn't locked or
  reviewed is doubtful, with no suggestion. No correction is accepted from or for such a unit.
- Any other sentence is doubtful only if each correction that reaches it is in doubt.
- With `--any-wording`, a sentence is never doubtful for its wording if it's reached by a correction
  that's more than an approval.

**An approval doesn't replace other wordings,** even with `--any-wording`.
- If only approvals reach a repeat, its translation stays if it's worded differently from all of them,
  or if an earlier run wrote it.
- If only approvals from outdated copies reach a translated sentence, even her own, it stays as it is.
- A sign-off that's in the job too usually [counts as a correction](#approvals-and-second-thoughts),
  even if she changed nothing, and then these two rules don't cover it.

**A rewritten sentence keeps its own values.** The program checks these rules each time that it writes
a translation, and it's proved that none gets past the checks.
- The translation has each number, code and tag of its original just as often, and no others.
- Each pair of tags opens before it closes, and none crosses another.
- In a repeat, a tag whose partner is in another sentence keeps its order among such tags, and stays
  inside the same pairs.
- A repeat isn't written if its protected words are found to change.

These checks can't tell 1,500 from 1.500 or 1500. Nor do they see the order of numbers, codes and
placeholders, or which of them and of the words a pair of tags encloses.

**A file changes only at the sentences that are rewritten or commented on.**
- Each of those gets one edit, in its own file, and there are no other edits.
- An edit can replace the sentence's target or its segment's mark, add markup after the target, and
  remove this program's earlier comments on it. Writing a segment can also set the `conf` of its entry,
  or the target's start tag if it's the only segment and has no entry. A missing or blank target may be
  made, with its other segments empty. The rest of the file stays as it was.
- Whenever a sentence is rewritten, its old translation is copied, byte for byte, into the markup
  that's added after the target.

**Nothing is saved until every file's new text has been worked out.**
- A file is replaced only with the text that was made for it, and only if it still holds the old text
  when that's checked. A run that succeeds has done so for every file that changes.
- Nothing is saved unless each FILE was a regular file when that was checked.
- A dry run saves nothing.

## What's only tested
**Reading a job**
- Tests check that XLIFF is read rightly, with its languages, locks, review marks, segments and entries,
  the old translations that runs kept, and where each of those is in its file.
- They check what counts as a number, a code, a tag, a repeat, a wording and a change to protected
  words, and how compounds are cut at hyphens. They also check which sentences are untranslated, very
  short or without text.
- src/spacing.tests checks that a job's outcome doesn't depend on how its originals are spaced.

**Fitting a correction to a repeat**
- Tests check that each value and tag lands where she put hers, with the right separators. They check
  that a doubt about a wording, a plural, an ending, a separator or a lost tag is noticed, and stops the
  writing. src/adapting.tests compares most of that with a *model*, which is a second, simpler version
  of the rules. Its sentences have two values, tags among the words and plurals in three languages.
- They check that each sentence keeps the tags and the white space around it, and that a repeat's pairs
  of tags keep their placeholders unless she moved hers.
- src/model.tests compares whole jobs with a model, including the guess at the commonest wording. The
  models' jobs run with and without `--any-wording`, and a usual run before one with the option has to
  make no difference.
- src/paragraphs.tests checks, for three runs in a row, that segments get the same outcomes as units of
  their own, and that writing one leaves the others and what's between them alone.

**Saving and reporting**
- Tests check that new markup is well-formed and reads back as what was decided, and that a new target
  is complete and in order. src/saving.tests compares generated files in many layouts, byte for byte,
  with what they should hold.
- src/prefixes.tests checks that each namespace prefix in a new or kept translation is still declared,
  and means what it did. test/prefixes.py tries that with another XML parser.
- Tests check the comments' words, the report and the exit codes, and that a valid job isn't refused.
- They check that a crash or a failing disk leaves each file whole, that a second run finishes the first
  and otherwise changes nothing, and that two runs at once lose no correction.
- They check that a file which an editor saves during a run is kept. A save in the instant before the
  program replaces that file can still be lost, so close the files first.

To check all of this, run `stet prove --thorough` and then `stet test --thorough --scripts`.
src/promises.stet defines the proved rules on outcomes, and each subject's tests are in the file that's
named for it, such as src/approvals.tests.
