# Reviews

## 2027-01-07, at ee11808
Tried by hand: tags at the ends of a sentence, separators, dates, ranges, plurals, review marks on
groups and files, lookalike markup, duplicates, a document inside another, cut and linked files, pipes,
large jobs, and most of README.md's limits. I also ran 1,974 random two-file jobs of units and segments,
with and without `--any-wording`. Those showed no fault in protection, kept translations, second runs,
interrupted runs, or a usual run before one with the option.

### Bugs, worst first
Jobs are English to German. Her correction is on unit 1, in a separate file, unless it says otherwise.

**1. A pair of tags around a placeholder is emptied, with no comment.** No option is needed.

    original 1  <x id="1"/> has deleted this file.
    target 1    Diese Datei wurde von <x id="1"/> entfernt.
    correction  Diese Datei wurde von <x id="1"/> gelöscht.
    original 2  <g id="5"><x id="2"/></g> has deleted this file.
    target 2    Diese Datei wurde von <g id="5"><x id="2"/></g> entfernt.

- Right: the pair stays around its placeholder, or unit 2 is doubtful. NOTES.md allows extra tags only
  around the whole sentence: "Any other difference in where the tags are makes it doubtful."
- Seen: `2: corrected: <g id="5"></g>Diese Datei wurde von <x id="2"/> gelöscht.` The name has lost its
  bold or its link. It happens in segments too, and with `<bpt>` and `<ept>` around an icon that ends
  the original. With a full stop after that icon, the repeat is doubtful.

**2. `--any-wording` writes the English 1,500 into German, where it means 1.5.** Original 2 has two
spaces after "not", and its target has `state="new"`.

    original 1  The load must not exceed 5 kg.
    target 1    Last max. 5 kg.
    correction  Die Last darf 5 kg nicht überschreiten.
    original 2  The load must not  exceed 1,500 kg.
    target 2    The load must not exceed 1,500 kg.

- Right: doubtful, because nothing shows how to write the number in German. That's the answer when
  original 2 has one space. The ticket says that every other reason for doubt stands. NOTES.md calls
  such a target a wording, but nobody chose this spelling for German.
- Seen: `2: corrected: Die Last darf 1,500 kg nicht überschreiten.`, with `state="translated"` and no
  comment. The same text is written if the English target differs from its original by a line break, a
  no-break space or a missing outer tag. Without the option those are doubtful.

**3. `--any-wording` replaces a right singular with a plural, if an adjective comes first.**

    original 1  Found 5 new file(s) in the folder.
    target 1    5 neue Dateien gefunden.
    correction  5 neue Dateien im Ordner gefunden.
    original 2  Found 1 new file(s) in the folder.
    target 2    1 neue Datei im Ordner gefunden.

- Right: doubtful. README.md says so where "its number may need another plural form than hers", and
  its limits don't name this case. NOTES.md's finer rule, on just the next word, does allow it.
- Seen: `2: corrected: 1 neue Dateien im Ordner gefunden.` Without the option it's doubtful. In
  Russian, "2 новых файла" likewise becomes "2 новых файлов".

**4. A saved file can't be opened by an XML parser that knows namespaces.** No option is needed.
Correct "Close the cover before you start." to "Neu", where the job has:

    <target xmlns:its="http://www.w3.org/2005/11/its">Die <mrk mtype="term" its:term="yes">Haube</mrk> zu.</target>

- Right: a file that still parses, with the old translation in it.
- Seen: exit 0, and an `<alt-trans>` in which `its:` isn't declared. Python's ElementTree refuses the
  whole file, with "unbound prefix".

**5. Many reviewed sentences with converted measures take minutes.** Unit N is "The cable is N inches
long.", translated "Das Kabel ist M mm lang.", where M is N × 25.4, rounded. The odd units are signed
off, and the file is both CORRECTIONS and the job.

- Right: a few seconds. README.md gives 3 s for 100,000 sentences, and 40,000 of these take 0.5 s if
  the translations keep their inches.
- Seen: 4 s for 8,000 units, 27 s for 20,000 and 164 s for 40,000.

### For the owner to decide
These follow README.md or NOTES.md, but could hurt a user. I saw each one, and none leaves a comment.

- **Old sign-offs spread.** If her copy has a sentence that was already signed off in the job, the
  option replaces every wording of its repeats, though she never touched it. README.md's warning on
  the option names only the job's own file, and not a copy. Even without the option, a lone repeat
  that was worded differently on purpose is replaced.
- **A group's mark beats the unit's own.** In an approved group, a unit with `approved="no"` and
  `state="needs-translation"` is a correction, and replaces a repeat. A `translate="no"` unit there
  with no target refuses the whole run.
- **The option overwrites other people's work:** an edit with no review mark or an unknown one, a
  target with tracked changes, and one with a protected or locked word. The old text is kept. If a
  word was locked, the sentence is then written once more, and is "locked" on the third correction.
- **Her slip in a separator spreads.** If she leaves "1,500 kg" in German, an untranslated repeat gets
  "2,750 kg". With the option, so does one that rightly had "2,75 t". An untranslated "2.5 Nm as in
  section 2.5" gets "Abschnitt 2,5", and "1.000 mm wire for 1000 turns" gets "1,000 Windungen".
- **Her slip in a code spreads:** "200Y" for 200X gives 300Y for 300X.
- **"an 8 mm set" becomes "a 8 mm set"** with the option, from her "a 5 mm set".
- **Near repeats aren't reported:** "7Nm" for "7 Nm", or a space and a placeholder at the end.
- **Only the outer `<file>` gives the language.** With the option, German replaces a target that has
  `xml:lang="fr"`, or one in a French XLIFF document that's embedded, unescaped, in the header.
