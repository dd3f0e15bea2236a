# spread

Carries a reviewer's correction to the other occurrences of a sentence in XLIFF 1.2 files. It finds
the repeats, including those that differ only in numbers, product codes or formatting tags, and
writes in the correction with each one's own values.

Build it with `stet build`, which writes tmp/main. The command line is:

    spread [--dry-run] CORRECTIONS FILE...

CORRECTIONS is an XLIFF file in which the reviewer has fixed some sentences and marked them as
reviewed, as by `state="signed-off"`. It can be an excerpt, a copy of one of the job's files, or that
file itself. **Every reviewed sentence in it counts as a correction.** The FILEs are the job, and are
updated in place. Name all of them in one run, including those that the corrections were made on.

    $ tmp/main --dry-run example/corrections.xlf example/manual.xlf
    example/manual.xlf: 1: corrected: Die <g id="1">X200</g>-Schrauben mit 2,5 Nm anziehen.
    example/manual.xlf: 2: corrected: Öffnen
    example/manual.xlf: 3: corrected: Die <g id="2">AB-7</g>-Schrauben mit 12,75 Nm anziehen.
    example/manual.xlf: 4: corrected: Öffnen
    example/manual.xlf: 5: corrected: Die M8-Schrauben mit 4 Nm anziehen.
    example/manual.xlf: 6: locked
    example/manual.xlf: 7: reviewed separately
    example/manual.xlf: 9: doubtful: The correction of manual#2 wasn't applied, because this sentence is very short, and its neighbors aren't the same. Suggested: “Öffnen”
    5 corrected, 1 locked, 1 reviewed separately, 1 doubtful
    spread: this was a dry run, so no file was changed

| Outcome | What happens to the sentence |
|-|-|
| corrected | It gets the correction. Its old translation is kept beside it, in an `<alt-trans>`. |
| already right | Nothing. It's counted, but not listed. |
| locked, reviewed separately | Nothing. |
| competing | Two corrections would give it different translations. It gets a `<note>`, and neither of them. |
| doubtful | It keeps its translation, and gets a `<note>` with the reason and, where possible, a suggestion. |

A repeat is doubtful if:
- it has three words or fewer, and the sentences before and after it aren't repeats of those around
  the corrected one;
- it was translated differently from the sentence that she corrected, perhaps for its context;
- its number may need another plural form than hers;
- its values can't be placed for certain, as with a tag among its words that hers doesn't have;
- or the correction doesn't have the same numbers, codes and tags as its own original.

A sentence that she signs off in her copy alone, without changing it, is an approval. It fills
untranslated repeats and competes with other corrections, but a repeat that's translated differently
keeps its translation, and is doubtful.

**Where the job's own sentence is marked as reviewed, an approval can't be told from a correction.**
That's always so when CORRECTIONS is one of the job's files. She's then taken to have replaced the
commonest wording among the repeats, and those that have it are rewritten.

The exit code is 0 when the run is complete, whether or not it left comments. It's 2 if the input was
refused, and then no file has changed. It's 3 if a file couldn't be saved or the report couldn't be
printed, and then running the command again finishes the job.

A product code has a digit somewhere after a letter, as in X200, AB-7/C, HX-200b or i7-9700k, or it
starts with four or more digits, a hyphen and two or more capitals, as in 4711-AB. 12V, 24-V, 5mm and
5-10mm are numbers with units. **Nothing can settle whether 200X, 750-352, iX-500 or Gen-2 is a
code,** so these are read as numbers and words. Their letters aren't checked in a correction, and a
sentence with other letters there isn't a repeat.

A translation may join its original's numbers, codes and whole words with hyphens, in any order. So
ISO-9001-Zertifikat holds the number of "ISO 9001", and X200-LED the code of "X200 LED". But X200-B
is another code if the original has no B, and "HX 200" isn't HX-200.

Files have to be UTF-8, with one sentence in each `<trans-unit>`. XLIFF 2 and units that are split by
`<seg-source>` are refused. The job is held in memory: 100,000 sentences take about 3 seconds and
300 MB. NOTES.md has the finer rules.

## What's proved
These are proved of the decisions about sentences that have been read, and of the command:
- It never decides to overwrite a sentence that's locked or reviewed.
- A translation that it decides to write has each number, code and tag of the sentence's original
  just as often, and no others. This is checked for every sentence as the program runs, and what's
  proved is that nothing gets past the check.
- It decides to write only to a corrected sentence, or to a repeat of one in the same languages. A
  very short repeat also has matching neighbors.
- Of the corrections that were found for a sentence, none is applied unless all give the same
  translation. If they do, and one is free of doubt, a sentence that isn't protected gets it.
- Where the only corrections that reach a repeat are approvals, it never decides to replace a
  translation that's worded differently from all of them.
- A dry run saves nothing.

## What's only tested
- Reading XLIFF, and so recognizing locks and review marks.
- What counts as a number, a code, a tag, a repeat, a wording and a very short sentence, how a
  translation's compounds are cut at hyphens, and that each value lands in the right place with the
  right separators.
- Finding all of the corrections that reach a sentence, and the other reasons for doubt. Generated
  jobs are compared with a plain model of the rules, apart from those on plurals and tags.
- Writing the decisions into the files, and leaving everything else as it was.
- That a crash or a failing disk leaves each file whole, that a second run finishes the first and
  otherwise changes nothing, and that two runs at once lose no correction.
- That a file which an editor saves during a run is kept. A save in the instant before the program
  replaces that file can still be lost, so close the files first.
