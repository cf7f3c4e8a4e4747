# The Telltale Little Words

A party game that draws writing as fingerprints. It counts 32 little words, such as *the*, *but* and *of*, and each one bends the ridges in its own patch of a print. Then it slides the print of an unsigned note over everyone's, and guesses who wrote it.

It opens on a sample case, whose four writers are made up. Choose **Your party** to play with 2 to 8 friends on one device.

1. **Suspects.** Each friend hands in 300 words or more of their own English, and an unsigned note of 80 or more.
2. **Dry run.** The page holds back 100-word pieces of the signed writing, and shows how many it recognized.
3. **Lineup.** Guests may cast secret ballots, and the room accuses someone of each note. The note's print then visits every suspect, glows where the ridges agree, and drifts to its closest match.
4. **Confessions.** Once every note has been through the lineup, the authors are unmasked, and the room is scored against the page. Guests score too, over as many rounds as they like.
5. **Forgery.** Try to write like someone else, and watch your print move.

A party is saved in the browser and sent nowhere. Changing its guests reshuffles the notes and starts the round again. The notes and ballots are hidden from the screen, but not from someone who opens the browser's storage.

The page is written in Stet, whose pages are experimental. It has only been tried in Chromium.

    stet run --watch       # serves it at http://127.0.0.1:8080
    stet test              # runs the tests, some of them in Chromium
    stet test --scripts    # also taps through it on an emulated phone, which takes Python
    stet prove             # proves the claims
    stet release           # writes the site to site/dist

## An evening's game

Your party has all of this, and the sample case has none of it.

**Ballots.** Until a round's first print is run, each guest may choose their name in the lineup and fill in a secret ballot. It has all the notes, and for each they name any suspect, even themselves, or leave it blank. Handing it in seals it. The page shows who has handed one in, and shows a note's answers once it's unmasked. A second ballot starts blank, and replaces the first only when it's handed in. If any answer is chosen, Escape and Cancel ask before throwing it away. A half-filled one doesn't survive a reload, and one that's all blanks still counts as handed in.

The first print closes the box, and asks first if some guests have voted and others haven't. A ballot is refused if another tab has closed the box or restarted the round since it was opened.

**Points.** When a note is unmasked:

- Each other guest who named its author gets 2.
- Its author gets 1 for each other guest who named someone else, and 2 if the page named someone else.
- A blank, an undecided verdict and the author's own answer earn nobody anything.
- A note that has under 80 words that count, or under 12 little ones, earns its author nothing. The form warns of each, length first.

The standings go by total. Ties share a place, in booking order, so two guests who are 2nd are followed by the 4th. The room and the page get totals too. Once a round is finished, the guest who scored most in it is named under the heading of Confessions, with their points. All who tie are named, in booking order, and nobody is if every guest scored 0.

**Rounds.** A round is finished when its last note is unmasked. **Next round** then keeps the totals, and **New game** asks first, zeroes them and goes back to round 1. Both keep the signed writing, and ask every guest for a new note. No new note can be read, voted on or run until all are in, and then they're shuffled.

Booking, changing or removing a guest in an unfinished round restarts that round. It keeps the notes that are in, and loses its ballots, votes and points. After a finished round, such a change begins the next one, and a note that's handed in with it counts for the new round. A renamed guest keeps their total, a new one starts at 0, and a removed one's goes with them.

**Adding a note to signed writing.** Once a round is finished, each of its notes in Confessions has a button that puts it, as it was written, at the end of its author's signed writing, after a blank line. It asks nothing, and doesn't begin the next round. A note can be added once, however short it is, and is refused if the writing would go over 5,000 words. From then on it's ordinary signed writing, which the cards, the dry run and Forgery use at once. The finished round keeps the writing that it was played with, so its prints, guesses and points stay as they were.

Rounds, ballots, added notes and totals survive a reload, and go when the party is cleared. A party that an earlier version saved opens as round 1 if it had no rounds. A saved party's texts are always read by today's rules, so the guesses and points of the round that it's in, even a finished one, can differ from an earlier version's. The totals from the rounds before that stay as they are.

## The rules

Each rule says what's proved of it. These gaps apply to them all:

- **The screens are only tested.** So is state.stet, which passes the party to the rules and saves it. A proof says that an answer is right, but not that a button asked the right question or a screen shows that answer.
- **Reading a text is only tested.** Every count and limit relies on splitting a text into words, and on knowing which are little.
- **The proofs take one move at a time.** If two tabs save within a few milliseconds, the browser may keep only one's change. A ballot or an added note can be lost that way, without warning.
- **The proofs are about calls that return.** A bad index or an overflow is caught as the page runs, and stops that event or view.

**Identical word counts give identical prints, whatever the author is called.** It's proved that two guests who have the same number of words, and the same count of each little word, get the same bends and the same ridges (guest.stet). Capitals, ligatures, the style of an apostrophe and unseen characters such as soft hyphens make no difference. Outside a link, any other punctuation ends a word, so "a.m." has an *a* in it.

**Nobody's habits are in a link.** Where a word would begin with "http://" or "https://", in any capitals, everything up to the next white space is one word, and never a little one. Any other address is split at its punctuation, so "www.example.com/the" has a *the* in it. A contraction counts as one *n't* if it ends with that, or goes on from it with another apostrophe, as "shouldn't've" does. Any other counts as its first part. These are only tested.

**A passage never contributes to a print that it's tested against.** Before a test, every run of eight words that a signed sample shares with the passage is left out of that sample, and a passage of under eight words is looked for whole. That removes a held-back piece, and also a paragraph that was pasted twice, or a note that was copied from signed writing. It's proved that exactly those words are left out, that they include every copy of the passage, that the prints in a test are counted from the rest, and that the number of words said to be left out is right (echoes.stet, comparison.stet). A copy in which every eighth word was changed isn't noticed.

**Repeats don't count toward any minimum.** A repeat is a word that lies in a run of eight words which also begins at an earlier word of the same text, as it was handed in. So the first copy of a paragraph counts, and later copies don't. Shorter or reworded repeats go unnoticed. It's proved that exactly those words are found, that they include all of any later copy of eight words or more, and that a verdict's minimums leave them out (repeats.stet, comparison.stet). But prints keep their repeats, so padding a note can change whom the page names. Repeats also count toward rates and the limit of 5,000.

The form, the card and a finding that calls a text short go by the words that count, and say how many are repeats. The form and the card also warn of a sample that's long enough but has too few little words. No booking is refused for either. These are only tested.

**Short samples and close matches are undecided.** It's proved that a suspect is named exactly when all of these hold (verdict.stet, comparison.stet):

- There are at least two suspects.
- The passage has at least 80 words that aren't repeats, and at least 12 of them are little.
- Every sample has at least 200 words that are neither repeats nor left out of this test, and at least 30 of them are little.
- That suspect's likeness is at least 6 points above every other's.

It's also proved that the reason for an undecided verdict is true, and is the first in that list to apply, with any short sample coming before one that lacks little words. And it's proved that neither of two suspects whose tested prints have the same counts is ever named, and that likeness and glow follow from the bends as described below (print.stet). The arithmetic that gives the bends is only tested, against figures from a separate program.

**The track record's pieces aren't hand-picked, and are counted truly.** It's proved (dry_run.stet) that:

- Each sample is cut into one piece for each full 100 words, repeats included, up to five.
- The pieces are evenly spaced, by the sample's length alone, and never overlap.
- A piece is tried unless more than 50 of its words are repeats in its sample, so nobody is tried twice on the same 100 words. The count of skipped pieces is right.
- Each piece gets the same test as a note, so only what it repeats within itself counts against its own 80 words.
- A piece counts as right if its author was named, wrong if someone else was, and otherwise undecided.

**The track record comes before the guess.** It's beside the button that runs a print, so it shows even if the dry run is skipped. That's only tested.

**Each note is voted on, then guessed, and unmasked only after the whole lineup.** It's proved (party.stet) that:

- Each guest has exactly one note in the lineup. While anyone has yet to write, the screens get no notes, and there's no ballot, vote or guess.
- Unless a move starts a round afresh, no note changes author, goes back or skips a stage, and no vote changes once the page has guessed. The guests stay the same too, apart from a played note being added to signed writing. This also covers any move that's added to Party later.
- No move unmasks a note until the page has guessed at them all. A party that an earlier version unmasked too soon is kept, and can be finished.
- A valid vote, guess or unmasking is recorded, and changes nothing else.
- Booking or removing a guest leaves the others' signed writing as it was, and their notes too unless the round was finished. If anything changed, or a new note was typed, the round starts afresh. An edit can replace only the very entry that its form was opened on. Which bookings are refused is only tested.
- The next round and a new game can follow only a finished round, and keep the names and the signed writing but no note. A new note is taken exactly when its author has yet to write and it has 1 to 5,000 words.

**No ballot changes after its round's first print, unless the round restarts.** That's proved of every move (party.stet). It's also proved that a ballot is taken exactly when it fits the lineup, the box is open and the notes haven't been dealt again since it was opened, and that it replaces only its voter's own. Refusing a ballot that was opened before the party was cleared relies on a random number, and is only tested.

**Points come only from unmasked notes, and count once.** It's proved that a masked note earns nobody anything, that an unmasked one earns each guest just what's listed under Points, and that the room and the page each get a point for a right answer to it and for nothing else (points.stet). It's proved that a round's scores are the sums of those, that the standings have every guest in the right order and place, and that a round's winners are just those who scored most, if that's above 0, in booking order (scores.stet). That each note is scored with its own verdict and word counts is only tested.

**Nothing done later changes what was earned in a finished round.** Apart from a new game, which zeroes the totals, it's proved (party.stet) that:

- A finished round is added to the totals once, when the next begins. Nothing else changes the earlier rounds' totals, and none goes down.
- Until then the round stays as it is, except that its notes can be added to signed writing. That changes neither the writing that it was played with nor the points that go into the totals.
- A guest keeps their total through a rename or another's removal, and a new guest starts at 0.

A round is scored afresh as it goes into the totals. That this gives the points that the players saw is only tested.

**A note is added only to its own author's signed writing, whole, and at most once.** It's proved (party.stet) that a note is added exactly when its round is finished and is still the one in which it was offered, it hasn't been added yet, and the writing would then have at most 5,000 words. That writing is then all that it was, a blank line and the note, and nobody else's changes. A refusal changes nothing, and no move makes an added note count as not added within its round.

**A note's author is a secret until it's unmasked.** It's proved that the list of notes which the screens get is the same whoever wrote the masked ones, and whatever the ballots say of them (party.stet). It's also proved that the report on a masked note doesn't say whose sample lost words to it (report.stet). It has the prints and figures from the cards, and names a sample as short, or lacking in little words, only if its card does. Its guess, likenesses and glow are still the test's own.

So if a masked note shares words with a sample, the lineup draws the card's print and rates, shared words and all, and the finding says so. The test still leaves those words out, so the glow may not quite match the ridges that are drawn.

Until it's saved, nothing that the edit form shows or asks depends on the words of the sealed note. Once a new note is typed, Cancel, Escape and leaving the page all ask, and saving counts as a change, even if it's the very same note. It's proved that whether the form counts as touched, and which refusal it gives, are the same whatever the sealed words are (unfinished.stet), and that saving a new note always starts a round afresh (party.stet). That leaves out a form whose entry another tab has since changed. It's refused if that tab saved a different note, which the lineup shows anyway.

A screen could still look an author up among the guests. So it's only tested that none does, by playing two parties that differ only in who wrote what and how they voted, and comparing their screens. The shuffle is only tested too. Players can still work an author out, sometimes without trying:

- Anyone can read the signed writing and spot a repeated phrase, or paste the note into the forgery bench, which says whose print lost words.
- The glow, the likenesses and an undecided verdict all reflect any words that were left out.
- Someone who sees the notes before and after a guest is booked or removed can tell which is that guest's.
- A restarted round keeps its notes, so the room may remember an author who was unmasked before it.

**A party's writing stays in the browser, and a guest is removed only after a yes.** The build refuses any Stet code that makes a request, loads a picture or has a link (package.stet). It's proved that the three functions which remove a guest, clear the party and start a new game run only after a confirmation was accepted, and the build lets only a listed few write to storage (app.stet). That rests on Stet's experimental model of a page. That the others on the list remove nobody is only tested, and an edit takes no yes. So whoever holds the device can replace a sealed note, or vote or write as anyone. "Write a new note" doesn't ask first, since Cancel undoes it until it's saved. It's also only tested that clearing the party deletes the stored copies of it, and this tab's forgery. What's being typed in another tab stays there.

**Typing survives a reload.** An open booking form, a new note and a forgery come back after a reload, but not in a new tab. The browser asks before leaving any of them, or a party that it couldn't save. These are only tested. A browser that's killed may lose its last minute of saves.

**A tap presses the button that's under the finger, whatever the names.** A phone's page can jump if anything sticks out of it sideways, so whatever does is cut off, and long names are broken to fit. That's only tested, in Chromium's phone emulation and on no real phone (test/taps.py).

**A form that's left open doesn't undo another tab's work.** It's refused if another tab has since changed its entry's writing, and is booked as a new guest if that tab removed or renamed the entry. A new round's note is refused if its author's note is already in, or they've been removed or renamed. These are only tested.

**A sealed note comes along only within the very round, of the very game and party, that it was written for.** Otherwise its guest is booked as yet to write. Each round has an id. It's proved that a form brings a removed entry's note back exactly when it has the id of the round that's being played, and that round is unfinished. It's also proved that a restart keeps the id, and that the next round and a new game move it on (party.stet). Telling one party from another relies on a random number, and is only tested. A form that an earlier version saved has no id, so it keeps its note only while its entry is still there.

**A saved party is checked as it's read.** It's set aside, and the page says so, if it has over eight guests, doesn't give each of them one note, has a vote, a ballot or a total for someone who isn't there, was played while a note was missing, or marks a note as added when its round is unfinished or its author's writing doesn't end with it.

Page tests read back the figures, prints, glow, verdicts and scores. They also try half-filled forms, interrupted sweeps, reloads, games played from two tabs, a phone and the largest party. Random evenings are checked against a plain scorekeeper (evening_model.tests).

## How a print is made

For each little word, with `usual` as its rough share of everyday English:

    rate     = (count + 100 × usual) / (words + 100)
    habit    = √rate − √usual
    bend     = 40 × habit / (root mean square of the 32 habits), rounded, and kept within ±100
    likeness = 100 − (sum of the squared gaps between two prints' bends) / 2048, rounded, and at least 0

A bend turns the ridges in its word's patch, and thickens or thins them. A patch glows if two bends are within 15 of each other, and glows faintly within 30.

This is a party trick. A hundred words is thin evidence, the page assumes that one of the suspects is the author, and a likeness isn't a probability. Expect it to do worse on real friends than on the sample's caricatures.

## The code

It's all in site/src.

| Part | Files |
|-|-|
| Counting | words, little_words, tally, repeats, print |
| Testing a passage | echoes, comparison, verdict, dry_run |
| Tracing ridges | fingertip, ridges |
| The game | guest, party, report, points, scores, sample, state, unfinished |
| The screens | app, screens, suspects, booking, dry_run_screen, lineup, ballot_box, confessions, rounds, forgery |
| Their parts | fingerprint, specimen, marked_text, light_table, examination, finding, evidence, track_record, earnings, note_offer, standings |

It uses Stet's look, tabs, dialogs, uploads, icons and data table. It leaves out tooltips, since a chosen word's figures should stay in view beside the marked text, and extra/zoomable, since the enlarged print already shows every ridge. A ballot's answers are plain selects, which a phone shows in its own picker.
