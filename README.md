# The Telltale Little Words

A party game that draws writing as fingerprints. It counts 32 little words, such as *the*, *but* and *of*, and each one bends the ridges in its own patch of a print. Then it slides the print of an unsigned note over everyone's, and guesses who wrote it.

It opens on a sample case, whose four writers are made up. Choose **Your party** to play with 2 to 8 friends on one device.

1. **Suspects.** Each friend hands in 300 words or more of their own English, and an unsigned note of 80 or more.
2. **Dry run.** The page holds back 100-word pieces of the signed writing, and shows how many it recognized.
3. **Lineup.** The room accuses someone of each note. The note's print then visits every suspect, glows where the ridges agree, and drifts to its closest match.
4. **Confessions.** The authors are unmasked, and the room is scored against the page.
5. **Forgery.** Try to write like someone else, and watch your print move.

A party is saved in the browser and sent nowhere. Changing its guests reshuffles the notes and starts the game again. The notes are hidden from the screen, but not from someone who opens the browser's storage.

The page is written in Stet, whose pages are experimental. It has only been tried in Chromium.

    stet run --watch    # serves it at http://127.0.0.1:8080
    stet test           # runs the tests, some of them in Chromium
    stet prove          # proves the claims
    stet release        # writes the site to site/dist

## The rules

**Identical word counts give identical prints, whatever the author is called.** It's proved that two guests who have the same number of words, and the same count of each little word, get the same bends and the same ridges (guest.stet). Splitting a text into words, and knowing which are little, are only tested.

**A passage never contributes to a print that it's tested against.** Before a test, every run of eight words that a signed sample shares with the passage is left out of that sample. That removes a held-back piece, and also a paragraph that was pasted twice, or a note that was copied from signed writing. It's proved that exactly those words are left out, that they include every copy of the passage, and that the prints in a test are counted from the rest (echoes.stet, comparison.stet). It's also proved that each held-back piece gets that same test (dry_run.stet). A reworded copy isn't noticed.

**Short samples and close matches are undecided.** It's proved that a suspect is named exactly when all of these hold (verdict.stet, comparison.stet):

- There are at least two suspects.
- The passage has at least 80 words, and at least 12 of them are little.
- Every suspect's print rests on at least 200 words, after any were left out.
- That suspect's likeness is at least 6 points above every other's.

The arithmetic that gives the bends and the likeness is only tested, against figures from a separate program.

**The track record comes before the guess.** It's beside the button that runs a print, so it shows even if the dry run is skipped. That's only tested.

**Each note is voted on, then guessed, then unmasked.** It's proved that each guest has exactly one note, that voting can't change a note once the page has guessed, and that confessing can't unmask one before then (party.stet).

No proof covers what's on the screen. Page tests read back the figures, prints, glow, verdicts and scores. They also try half-filled forms, interrupted sweeps, reloads, two tabs, a phone and the largest party.

## How a print is made

For each little word, with `usual` as its rough share of everyday English:

    rate     = (count + 100 × usual) / (words + 100)
    habit    = √rate − √usual
    bend     = 40 × habit / (root mean square of the 32 habits), rounded, and kept within ±100
    likeness = 100 − (sum of the squared gaps between two prints' bends) / 2048, rounded, and at least 0

A bend turns the ridges in its word's patch, and thickens or thins them. A patch glows if two bends are within 15 of each other, and glows faintly within 30.

This is a party trick. A hundred words is thin evidence, the page assumes that one of the suspects is the author, and a likeness isn't a probability. Expect it to do worse on real friends than on the sample's caricatures.

## The code

It's all in site/src.

| Part | Files |
|-|-|
| Counting | words, little_words, tally, print |
| Testing a passage | echoes, comparison, verdict, dry_run |
| Tracing ridges | fingertip, ridges |
| The game | guest, party, sample, state |
| The screens | app, screens, suspects, booking, dry_run_screen, lineup, confessions, forgery |
| Their parts | fingerprint, specimen, marked_text, light_table, examination, finding, evidence, track_record |

It uses Stet's look, tabs, dialogs, uploads, icons and data table. It leaves out tooltips, since a chosen word's figures should stay in view beside the marked text, and extra/zoomable, since the enlarged print already shows every ridge.
