# Reviews
Fixed since: bugs 1 and 4 of the first review, and 1, 2, 3 and 5 of the second.

## 2027-01-07, at ee11808
Tried by hand: tags at the ends of a sentence, separators, dates, ranges, plurals, review marks on
groups and files, lookalike markup, duplicates, a document inside another, cut and linked files, pipes,
large jobs, and most of README.md's limits. I also ran 1,974 random two-file jobs of units and segments,
with and without `--any-wording`. Those showed no fault in protection, kept translations, second runs,
interrupted runs, or a usual run before one with the option.

### Bugs, worst first
Jobs are English to German. Her correction is on unit 1, in a separate file, unless it says otherwise.

**1. A pair of tags around a placeholder is emptied, with no comment.** No option is needed.

    original 1  <x id="1"/> has deleted this file.
    target 1    Diese Datei wurde von <x id="1"/> entfernt.
    correction  Diese Datei wurde von <x id="1"/> gelöscht.
    original 2  <g id="5"><x id="2"/></g> has deleted this file.
    target 2    Diese Datei wurde von <g id="5"><x id="2"/></g> entfernt.

- Right: the pair stays around its placeholder, or unit 2 is doubtful. NOTES.md allows extra tags only
  around the whole sentence: "Any other difference in where the tags are makes it doubtful."
- Seen: `2: corrected: <g id="5"></g>Diese Datei wurde von <x id="2"/> gelöscht.` The name has lost its
  bold or its link. It happens in segments too, and with `<bpt>` and `<ept>` around an icon that ends
  the original. With a full stop after that icon, the repeat is doubtful.

**2. `--any-wording` writes the English 1,500 into German, where it means 1.5.** Original 2 has two
spaces after "not", and its target has `state="new"`.

    original 1  The load must not exceed 5 kg.
    target 1    Last max. 5 kg.
    correction  Die Last darf 5 kg nicht überschreiten.
    original 2  The load must not  exceed 1,500 kg.
    target 2    The load must not exceed 1,500 kg.

- Right: doubtful, because nothing shows how to write the number in German. That's the answer when
  original 2 has one space. The ticket says that every other reason for doubt stands. NOTES.md calls
  such a target a wording, but nobody chose this spelling for German.
- Seen: `2: corrected: Die Last darf 1,500 kg nicht überschreiten.`, with `state="translated"` and no
  comment. The same text is written if the English target differs from its original by a line break, a
  no-break space or a missing outer tag. Without the option those are doubtful.

**3. `--any-wording` replaces a right singular with a plural, if an adjective comes first.**

    original 1  Found 5 new file(s) in the folder.
    target 1    5 neue Dateien gefunden.
    correction  5 neue Dateien im Ordner gefunden.
    original 2  Found 1 new file(s) in the folder.
    target 2    1 neue Datei im Ordner gefunden.

- Right: doubtful. README.md says so where "its number may need another plural form than hers", and
  its limits don't name this case. NOTES.md's finer rule, on just the next word, does allow it.
- Seen: `2: corrected: 1 neue Dateien im Ordner gefunden.` Without the option it's doubtful. In
  Russian, "2 новых файла" likewise becomes "2 новых файлов".

**4. A saved file can't be opened by an XML parser that knows namespaces.** No option is needed.
Correct "Close the cover before you start." to "Neu", where the job has:

    <target xmlns:its="http://www.w3.org/2005/11/its">Die <mrk mtype="term" its:term="yes">Haube</mrk> zu.</target>

- Right: a file that still parses, with the old translation in it.
- Seen: exit 0, and an `<alt-trans>` in which `its:` isn't declared. Python's ElementTree refuses the
  whole file, with "unbound prefix".

**5. Many reviewed sentences with converted measures take minutes.** Unit N is "The cable is N inches
long.", translated "Das Kabel ist M mm lang.", where M is N × 25.4, rounded. The odd units are signed
off, and the file is both CORRECTIONS and the job.

- Right: a few seconds. README.md gives 3 s for 100,000 sentences, and 40,000 of these take 0.5 s if
  the translations keep their inches.
- Seen: 4 s for 8,000 units, 27 s for 20,000 and 164 s for 40,000.

### For the owner to decide
These follow README.md or NOTES.md, but could hurt a user. I saw each one, and none leaves a comment.

- **Old sign-offs spread.** If her copy has a sentence that was already signed off in the job, the
  option replaces every wording of its repeats, though she never touched it. README.md's warning on
  the option names only the job's own file, and not a copy. Even without the option, a lone repeat
  that was worded differently on purpose is replaced.
- **A group's mark beats the unit's own.** In an approved group, a unit with `approved="no"` and
  `state="needs-translation"` is a correction, and replaces a repeat. A `translate="no"` unit there
  with no target refuses the whole run.
- **The option overwrites other people's work:** an edit with no review mark or an unknown one, a
  target with tracked changes, and one with a protected or locked word. The old text is kept. If a
  word was locked, the sentence is then written once more, and is "locked" on the third correction.
- **Her slip in a separator spreads.** If she leaves "1,500 kg" in German, an untranslated repeat gets
  "2,750 kg". With the option, so does one that rightly had "2,75 t". An untranslated "2.5 Nm as in
  section 2.5" gets "Abschnitt 2,5", and "1.000 mm wire for 1000 turns" gets "1,000 Windungen".
- **Her slip in a code spreads:** "200Y" for 200X gives 300Y for 300X.
- **"an 8 mm set" becomes "a 8 mm set"** with the option, from her "a 5 mm set".
- **Near repeats aren't reported:** "7Nm" for "7 Nm", or a space and a placeholder at the end.
- **Only the outer `<file>` gives the language.** With the option, German replaces a target that has
  `xml:lang="fr"`, or one in a French XLIFF document that's embedded, unescaped, in the header.

## 2027-01-07, second review, at 6f5e1d5
The code is unchanged, so the five bugs above stand. Tried by hand: text inside tags, protected words,
two reviewers in turn, revised corrections, versions, signs, times, odd codes, counting words in short
sentences, odd file names, a 300 MB file, 3,000 files, and tables of numbers. I also ran 6,000 random
jobs with other scripts' digits, CDATA, XML comments and unpaired tags, half of them with the option.
None panicked, saved a file that didn't parse, or changed on a second run.

### Bugs, worst first
Jobs are English to German. Her correction is on unit 1, in a separate file, unless it says otherwise.
Only bug 2 needs the option.

**1. A sign-off with no change undoes another reviewer's correction.** Units 1 to 4 are "Close the
cover before you start.", translated "Vor dem Start den Deckel schließen." Two reviewers each take a
copy. One corrects unit 1 to "die Haube", and a run spreads that. The other only signs off unit 2 in
her copy, unchanged, and that's run next.

- Right: units 3 and 4 keep "die Haube". NOTES.md's rule 8 says that signing off a sentence in a copy,
  without changing it, never replaces a differently worded translation. The job still has the very
  text that she signed off, in unit 2's `<alt-trans>`.
- Seen: `3 corrected`. Units 2, 3 and 4 are back at "den Deckel", with no comment. It happens in segments
  too. With `--any-wording`, her sign-off also replaces a fifth unit that has a third wording.

**2. `--any-wording` turns a translated footnote back into English.**

    original 1  Close the cover before you start.
    target 1    Deckel zu.
    correction  Haube zu.
    original 2  Close the cover before you start.<ph id="1"><sub>Risk of injury.</sub></ph>
    target 2    Deckel zu.<ph id="1"><sub>Verletzungsgefahr.</sub></ph>

- Right: the German footnote stays, or the repeat is doubtful. Her sentence has no footnote, and she
  asked only for one wording. README.md says of such a tag only that a comment can be needless.
- Seen: `corrected: Haube zu.<ph id="1"><sub>Risk of injury.</sub></ph>`, with no comment, in units and
  segments. A link around the sentence, whose `<bpt>` has `/de/help`, likewise goes back to `/en/help`.

**3. Protected words are overwritten.** The review above saw this only with the option.

    original 1  Click <g id="1">Save</g> to keep your work.
    target 1    Zum Sichern auf <g id="1">Save</g> klicken.
    correction  Zum Sichern auf <g id="1">Speichern</g> klicken.
    original 2  Click <mrk mtype="protected">Save</mrk> to keep your work.
    target 2    Zum Sichern auf <mrk mtype="protected">Save</mrk> klicken.

- Right: unit 2 keeps "Save", and is doubtful. By NOTES.md, only a mark around all the text locks the
  sentence, but the file says that this word mustn't change, and hers had no such mark.
- Seen: `2: corrected: Zum Sichern auf <mrk mtype="protected">Speichern</mrk> klicken.` It's the same
  in a `<g>` that has `sdl:locked="true"` or `translate="no"`.

**4. A repeat with a version such as 6.1.7601 is passed over in silence.** Correct "Install version
10.0.19045 before you start." from "Version 10.0.19045 laden." to "Version 10.0.19045 installieren."
Units 2 and 3 are the same, with 6.1.7601 and 10.0.22000.

- Right: both are corrected. They differ only in a number, 6.1.7601 is no date, and NOTES.md's rule 5
  says that no repeat is passed over. README.md's list of what isn't a repeat doesn't have this.
- Seen: `2 corrected`, for units 1 and 3. Unit 2 is neither written, commented on nor reported.

**5. A placeholder is moved into or out of a pair of tags in mid-sentence.** This is like bug 1 of the
review above, but here both sentences have the pair, and it's among the words.

    original 1  Pay <g id="1"><x id="2"/></g><x id="3"/> by the end of the month.
    target 1    Bis Ultimo <g id="1"><x id="2"/></g><x id="3"/> zahlen.
    correction  Bis Monatsende <g id="1"><x id="2"/></g><x id="3"/> zahlen.
    original 2  Pay <x id="2"/><g id="1"><x id="3"/></g> by the end of the month.
    target 2    Bis Ultimo <x id="2"/><g id="1"><x id="3"/></g> zahlen.

- Right: the pair stays around placeholder 3, or unit 2 is doubtful, as NOTES.md says of "any other
  difference in where the tags are".
- Seen: `2: corrected: Bis Monatsende <g id="1"><x id="2"/></g><x id="3"/> zahlen.`

**6. The space beside a placeholder at either end is lost.** This job is Chinese to English.

    original 1  文件已成功保存到磁盘
    target 1    files saved on disk
    correction  files were saved to disk
    original 2  <x id="1"/>文件已成功保存到磁盘
    target 2    <x id="1"/> files saved on disk

- Right: doubtful, as spaced differently, or else the space stays. NOTES.md calls such a space inner,
  and makes a translation's spacing part of its wording.
- Seen: `2: corrected: <x id="1"/>files were saved to disk`, which will read as "3files". English to
  German loses it too, at the start or the end.

**7. A reviewed table of numbers takes minutes, with nothing converted.** Each unit is "The measured
values are A / B / C / D", rightly translated "Die Messwerte sind …", with German separators. Each
value is drawn from five kinds, like 152, 120.8, 43,713, -14 and 9,315.14. The odd units are signed off,
and the file is both CORRECTIONS and the job.

- Right: a few seconds. With plain whole numbers, 40,000 units take 1.4 s.
- Seen: 39 s for 8,000 units, and 195 s for 40,000.

### For the owner to decide
These follow README.md or NOTES.md, but could hurt a user. I saw each one.

- **A revised correction can go to just the wrong repeats.** A run corrects her sentence and two repeats,
  and doubts three that share another wording. She revises it as NOTES.md says. Now those three are
  overwritten and lose their comments, and the two with her first correction are doubtful.
- **An undo by hand doesn't last.** If someone puts a repeat's old text back, without a review mark,
  the same command overwrites it again, though the file shows that it was edited since.
- **A leading point or a minus after a quote isn't checked.** For ".5 mm", her right "0,5 mm" is written
  nowhere, but her slip "5 mm" is, and gives ".8 mm" the translation "8 mm". For `"-5"`, her slip `„5“`
  turns a right `„-8“` into `„8“`. A date that gains zeros, as 04.03.2026 for 3/4/2026, is written nowhere.
- **"6 pm" becomes "6 Uhr"** from her "12 Uhr" for "12 pm", in an untranslated repeat. With the option,
  that replaces a right "18 Uhr".
- **An untranslated repeat's `<sub>` stays in English,** and the sentence is set to `translated`.
- **Making one correction twice can stop it.** Made on "20 by 30 mm" and on "40 by 40 mm", it competes
  with itself for "50 by 60 mm". Even a repeat that's already right gets the comment.
- **A signed-off unit whose original and target are both blank refuses the whole run.**
- **French and Romanian plurals go wrong with no comment:** "1,5 mètres" from her "3 mètres", and
  "25 fișiere", without "de", from her "5 fișiere".
- **A unit's `maxwidth` is ignored,** so a correction that's too long for it is written with no comment.
- **`%s` counts as a word,** so "Open %s in %s" is corrected whatever its neighbors are.
