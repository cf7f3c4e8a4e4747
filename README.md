# The Telltale Little Words

This page is a party game for 2 to 8 friends who share one device. It draws their writing as fingerprints, by counting 32 little words such as *the*, *but* and *of*. Then it slides the print of an unsigned note over everyone's, and guesses who wrote it. The room tries to guess better.

It's a party trick. A hundred words is thin evidence, the page assumes that one of the suspects is the author, and a likeness isn't a probability.

## How to run it and play

    stet run --watch       # serves the page at http://127.0.0.1:8080
    stet test              # runs the tests, some of them in Chromium
    stet test --scripts    # also taps through it on an emulated phone, which takes Python
    stet prove             # proves the claims
    stet release           # writes the site to site/dist

The page opens on a sample case. Its four writers are caricatures, so expect your friends to be harder.

1. **Suspects** shows each writer's print. Choose **Open the case**.
2. In the **Dry run**, the page tests itself on pieces of their signed writing, and gets all 14 right. Choose **Bring in the notes**.
3. In the **Lineup**, read note A aloud, choose **Pip** to accuse Pip, and choose **Run the print**. The print visits each suspect, glows where the ridges agree, and drifts to Pip, who is 94% alike.
4. Choose **Next note** and **Run the print** for each of the other three. Note C is undecided, since Aunt Dot (70%) and Lady Ottoline (67%) are too close to call.
5. Choose **Hear the confessions**, and unmask each note. The page wins, by 3 to 1.
6. Choose **Try a forgery**, write like someone else, and watch your print move.

To play with friends, choose **Your party** and pass the device around. Each guest chooses **Book a suspect**, and hands in 300 words or more of their own English and an unsigned note of 80 or more. Only your own party has ballots, guests' points and further rounds.

## The rules

A *sample* is a guest's signed writing. A *passage* is whatever is tested against the samples: a note, a forgery or a held-back piece.

### Words and prints

Capitals, ligatures, the style of an apostrophe and unseen characters such as soft hyphens make no difference. Any other punctuation ends a word, so "www.example.com/the" has a *the* in it. But a word that begins with "http://" or "https://" runs to the next white space, and is never a little word. "An" counts as *a*. A contraction counts as one *n't* if it ends with that or goes on from it, as "shouldn't've" does, and otherwise as its first part.

Identical word counts give identical prints, whatever the author is called. For each little word, with `usual` as its rough share of everyday English:

    rate     = (count + 100 × usual) / (words + 100)
    habit    = √rate − √usual
    bend     = 40 × habit / (root mean square of the 32 habits), rounded, and kept within ±100
    likeness = 100 − (sum of the squared gaps between two prints' bends) / 2048, rounded, and at least 0

A bend turns the ridges in its word's patch, and thickens or thins them. A patch glows if two bends are within 15 of each other, and glows faintly within 30.

### Verdicts

**A passage never contributes to a print that it's tested against.** Every run of eight words that a sample shares with the passage is left out of that test. A passage of under eight words is looked for whole.

**Each text has a minimum.** A passage needs 80 words, of which 12 are little. A sample needs 200, of which 30 are little. Words that were left out don't count, and nor do *repeats*, which are the words of any run of eight that also begins earlier in the same text. Repeats do count toward prints, rates and the limit on length. The forms and cards warn of a missed minimum, length first, and say how many words are repeats. No booking is refused for either.

**Short samples and close matches are undecided.** A suspect is named exactly when all of these hold, and otherwise the page gives the first that fails:

1. There are at least two suspects.
2. The passage has enough words, and enough little ones.
3. Every sample has enough words.
4. Every sample has enough little words.
5. That suspect's likeness is at least 6 points above every other's.

**The track record comes before the guess,** even if the dry run is skipped. Each sample gives one 100-word piece for each full 100 words, up to five, evenly spaced and never overlapping. A piece is skipped if over 50 of its words are repeats in its sample. The rest get the same test as a note, and count as right, wrong or undecided.

### A round

**Booking.** A party has room for eight. Each guest needs a name of up to 24 letters, which differs from the others' by more than capitals and spacing. Their sample and their note each take 1 to 5,000 words. No note can be read, voted on or run until all are in, and then they're shuffled.

**Ballots.** Each guest may hand in a secret ballot, which names any suspect for each note or leaves it blank. One that's all blanks still counts as handed in. A second ballot starts blank, and replaces the first when it's handed in. The first print closes the box, and asks first if only some guests have voted.

**The order of play.** The room may accuse someone of each note, and can change its mind until that note's print is run. Notes can be unmasked only once every print has been run. The last unmasking finishes the round.

**Secrets.** Until a note is unmasked, no screen shows who wrote it, what the ballots say of it, or whose sample lost words to it. So the lineup draws the cards' whole prints and rates, and says so if any words were left out. It names a sample as under its minimum only if its card does. The guess, the likenesses and the glow are still the test's own. Nothing that an edit form shows or asks depends on the words of its sealed note.

**Points** come when a note is unmasked:

- The room and the page each get 1 for naming its author.
- Each other guest who named its author gets 2.
- Its author gets 1 for each other guest who named someone else, and 2 if the page named someone else. A note that misses its minimum earns its author nothing.
- A blank, an undecided verdict and the author's own answer earn nobody anything.

The standings go by total. Ties share a place, in booking order, so two guests who are 2nd are followed by the 4th. A finished round names all the guests who scored most in it, unless they scored 0.

**Fair play is for the room to judge.** Padding a note with little words can change whom the page names, and copying a friend's writing into it can frame them. The page forbids neither.

### From round to round

After a finished round, **Next round** keeps the totals, and **New game** zeroes them and goes back to round 1. Both keep the samples, and take a new note from everyone.

Until then, each played note can be **added to its author's sample**, once and whole, after a blank line, if that stays within the limit on length. The cards, the dry run and Forgery use it at once. The finished round keeps the writing that it was played with, so its prints, guesses and points don't change.

**Booking, changing or removing a guest** restarts an unfinished round, which reshuffles its notes and loses its ballots, votes and points. After a finished round it begins the next, and a note that's typed with it counts for the new round. A newly typed note is always a change, even if it matches the sealed one. A renamed guest keeps their total, a new one starts at 0, and a removed one's goes with them. The round's number and the room's and the page's totals stay even if every guest is removed.

### Keeping what's written

**A party is saved in the browser, and sent nowhere.** Its current round is always read by today's rules, even if it's finished, and its earlier totals stay as they are. A saved party that doesn't add up, such as one with a vote for someone who isn't there, is set aside, and the page says so. **Clear the party** deletes every stored copy of it, and this tab's forgery.

**The page asks first** before it removes a guest, clears the party, starts a new game, or throws away what has been put in a form or a ballot. A booking form, a new note and a forgery survive a reload in their own tab, but a half-filled ballot doesn't. The browser asks before leaving any of those three, or a party that it couldn't save.

**A form that's left open doesn't undo another tab's work.**

- An edit is refused if that tab has changed its entry's writing. Saving the very same note there doesn't count.
- If that tab has removed or renamed the entry, the form books a new guest. Its sealed note comes along only within the unfinished round, of the same game and party, that it was written for. An old form, which doesn't say what round it's from, keeps its note only while its entry is there.
- A new round's note is refused if its author's note is already in, or they've been removed or renamed. Otherwise it counts for whichever round is waiting for it.
- A ballot is refused if that tab has closed the box, restarted the round or cleared the party.

### On a phone

A tap presses the button that's under the finger. A page that's wider than its phone can jump, so long names are broken to fit, and anything else that sticks out is cut off.

## What is proved and what is only tested

A proof covers every input, and a test covers only the cases that it tries.

| Subject | Proved | Only tested |
|-|-|-|
| Words and prints | The same counts give the same bends and ridges. Likeness and glow follow from the bends. | Finding the words, on which every count relies, and the arithmetic of the bends |
| Verdicts | Exactly the shared words are left out, and exactly the repeats are found. A suspect is named just as the rules say, and an undecided verdict gives the first reason that applies. | The wording of findings and warnings |
| Track record | Pieces are chosen, skipped, tested and counted as the rules say. | That it shows before the guess |
| Booking | Each guest has one note. A change starts a round afresh, and leaves the others' samples alone. A sealed note stays in its round. | Which bookings are refused, and the shuffle |
| Ballots and play | Every move keeps the order of play. A ballot is taken just when it's current and the box is open, and replaces only its voter's. | Telling a ballot or a sealed note from an earlier party's, which relies on a random number |
| Secrets | The notes and reports that the screens get don't say who wrote a masked note, what the ballots say of it or who lost words to it. An up-to-date form's question and refusal don't depend on the sealed words. | That no screen looks an author up among the guests |
| Points | Points, standings and winners follow the rules. A finished round goes into the totals once. | That each note is scored with its own verdict, and that the totals get the points that were shown |
| Later rounds | New notes and added notes are taken just when the rules allow. Adding one changes no points. | That the other screens use an added note at once |
| Keeping writing | The page makes no request. Its commands to remove a guest, clear the party and start a new game run only after a yes. | That nothing else removes a guest, and all saving, reloading and deleting |
| Screens | Nothing is proved. | What they show, what their buttons pass to the rules, and taps |

The proofs take one move at a time, and are about calls that return. A bad index or an overflow stops that event or view as the page runs. The proof about asking first rests on Stet's experimental model of a page. The tests include random evenings that are checked against a plain scorekeeper, games from two tabs, and the largest party.

### Known limits

- **The game runs on trust.** Whoever holds the device can vote or write as anyone, replace a sealed note or ballot, or read them in the browser's storage.
- **Play can give an author away.** A note that comes or goes with a guest is theirs, and a restarted round keeps notes that the room may have seen unmasked.
- **Shared phrases can too.** Anyone can spot one in a sample, or paste the note into Forgery, which says whose print lost words. The glow, the likenesses and the verdict also reflect those words.
- **Lightly changed copies pass as new writing.** Changing every eighth word is enough, and can flatter the track record.
- **Other languages can get a verdict,** which means nothing, if they share a few little words with English.
- **A save can be lost without warning,** if two tabs save within a few milliseconds, or if the browser is killed within a minute.
- **Unusual text can go wrong.** An .rtf file brings its markup along, and a UTF-16 file with no byte order mark comes in as single letters. A right-to-left name can scramble the figures beside it. A letter with 100,000 accents can freeze the tab for minutes.
- **Only Chromium has been tried,** with its phone emulation and no real phone. Stet's pages are experimental.

## The code

It's all in site/src.

| Part | Files |
|-|-|
| Counting | words, little_words, tally, repeats, print |
| Testing a passage | echoes, minimums, comparison, verdict, dry_run |
| Tracing ridges | fingertip, ridges |
| The game | guest, booking_form, party and its parts in party/, refusals, exhibit, report, points, scores, sample |
| What's saved | state, unfinished |
| The screens | app, screens, suspects, dry_run_screen, lineup, confessions, rounds, forgery |
| The forms | form_dialog, booking, ballot_box, gauges, change_warning |
| Other views | fingerprint, specimen, marked_text, light_table, examination, finding, evidence, track_record, earnings, note_offer, standings |
| The tests' helpers | writers (made-up text), parties (where a test starts), players (acting on a tab), readouts (reading a tab), page_fields (every field) |

A spec function, or the scorekeeper in evening_model.tests, may look like the code that it checks. They're kept apart so that one slip can't change both.

The page uses Stet's look, tabs, dialogs, uploads, icons and data table. It leaves out tooltips, since a chosen word's figures should stay in view beside the marked text, and extra/zoomable, since the enlarged print already shows every ridge. A ballot's answers are plain selects, which a phone shows in its own picker.
