# Reviews

## 2027-01-09, at 04d875d

One small bug, which takes two tabs. I found no wrong verdict, wrong score or panic.

### The bug: a played note is dealt again in a new game

1. Book the sample case's four guests as a party, and finish round 1.
2. In tab A, choose "Edit Pip" and leave the form open. It says "The unsigned note has been played."
3. In tab B, choose "New game" and confirm. Then remove Pip, or rename Pip to Pippa.
4. In tab A, choose "Take the print".

**The right answer:** Pip is booked as a new guest who has yet to write. README.md says that a new game asks every guest for a new note, and that a form's sealed note "comes along only within the round that it was written for". That is what happens if tab B chooses "Next round" instead.

**What it did:** Pip was booked with the last game's note, "Okay so I did go downstairs…", and left off "Yet to write". Once the others had written, that note was dealt again, though the room had seen it unmasked. If tab B instead clears the party and books someone else, the played note comes into that party too.

### For the owner to decide

README.md names these gaps, or allows them. I saw each one.

- **Padding can steer a verdict.** Repeats don't count toward a minimum, but they stay in the print. In Forgery, Pip's note points to Pip, at 94%. With "of the which" typed 40 times after it, it points to Lady Ottoline, at 81%. A note that fools the page earns its author 2 points.
- **Lightly changed copies pass as new writing.** 100 of Pip's signed words, with every eighth changed, are matched to Pip with nothing left out. A 40-word note, given twice with such changes, gets a verdict. Four 100-word samples, each given five times that way, earn a track record of 20 out of 20.
- **Ordinary play can give an author away.** If a guest is booked after the room has seen the notes, the one new note is theirs. Correcting a name when three of four notes are unmasked restarts the round with the same notes, so the room knows every author. The form warns of the lost points, but not of that.
- **Anyone can replace a sealed ballot.** Choosing Pip's name and handing in blanks wipes Pip's answers, and the box looks the same afterward.
- **Forgery can unmask a note** that shares eight words in a row with its author's signed writing. Pasted there, it got "Pip's print was taken without 10 words".
- **When two tabs save in the same instant, one change is lost without a word.** With scripted clicks, that happened in 3 of 3 tries with two added notes, and in 3 of 3 with two ballots. People who share one device are unlikely to manage it.

### Too small to count

- A right-to-left name scrambles the figures beside it. The dry run's "נועה: 3 of 3" is drawn with the first 3 to the left of the name.
- A new note's form that stays open while another tab plays that whole round is accepted for the next one. The note hasn't been played, so nobody is hurt.
- If every guest is removed one by one, the next guests inherit the round's number and the room's and the page's totals. "Clear the party" resets those.

### What I tried

All of it was on the built page, in Chromium.

- Ten random evenings of three rounds, with 2 to 8 guests, against a separate Python program written from README.md. They had texts at the minimums, repeats, copied passages, ballots, added notes and reloads. All 132 verdicts agreed, as did the likenesses, track records, points, winners and standings.
- Two guests with the same counts, an added note that makes 5,000 and 5,001 words, and the same note added from two tabs at once.
- Eight guests with 5,000-word samples and notes, and 120,000 words in the form and in Forgery. No step took a second.
- Emoji, look-alike, right-to-left and HTML names. Files that were empty, cut short, added twice or not UTF-8, or had a byte order mark and Windows line ends.
- Double clicks at six screen sizes, Escape pressed again and again, Undo after a note was sealed, and forms, Forgery and a scrap left open while another tab changed the party.
- Storage that was full or blocked, and a saved party that was cut short.

## 2027-01-09, at 72d5f04

Two bugs, each in a single tab. I found no wrong verdict, wrong score or panic. The code hasn't changed since the review above, so its bug is still open.

### Bug 1: on a phone, the tap after an unmasking can press a different button

I saw this in Chromium's phone emulation (a mobile viewport, with touch), and had no real phone. Scroll by swiping, and hold each tap for about 80 ms.

1. At 375 × 667, book the sample case's four guests as a party, and run every print.
2. In Confessions, unmask the notes, with the Colonel's last.
3. Wait five seconds, swipe down, and tap "Try a forgery".

**The right answer:** Forgery opens, and round 1 stays as it is.

**What it did:** the page jumped under the finger, and "Next round" was pressed, in 3 of 3 tries. That deletes the round's notes, which can then never be added to signed writing.

It can also add a note that the players didn't choose. At 390 × 844, book Lady Ottoline as "Lady Ottoline Morrell", unmask her note last, and tap the "Add to…" button of note D. In 3 of 3 tries, note C was added to its author's writing, and note D wasn't. The ticket says that adding a note is the players' choice, since a disguised one would spoil a print.

More often the tap is just lost. At widths of 360, 390 and 412, the tap on "Unmask" that followed Lady Ottoline's or the Colonel's unmasking did nothing, and the page jumped by 56 to 185 pixels. The sample case did it too. With reduced motion turned on, every tap landed where it should.

### Bug 2: Cancel on the edit form tells who wrote a masked note

1. Book the sample case's four guests as a party. In the lineup, copy note A's text.
2. In Suspects, choose "Edit Pip" and "Write a new note". Paste the note, and delete any line breaks that the copy added at its end.
3. Choose "Cancel". If the page asks, throw the typing away, and try the next guest.

**The right answer:** Cancel does the same whoever wrote the note. README.md says that a note's author is a secret until it's unmasked, and this isn't among the ways around that which it lists.

**What it did:** it asked "Throw away what you've typed?" for the three other guests, and closed without asking for the author. That gave the author of all four notes, before any ballot or print, and worked on a round 2 note as well. The note needn't share anything with signed writing. The saved party is unchanged, so nobody can tell, and a guest who holds the device for their secret ballot can earn 2 points for every other guest's note.

### For the owner to decide

README.md names these gaps, or allows them. I saw each one.

- **Copying a friend's signed writing frames them.** Anyone can read it in Suspects. With Lady Ottoline's first 100 words as Pip's note, the page named her, at 96%. Pip got 2 points for fooling it, and won the round.
- **Anyone can replace a sealed note.** Before the first ballot or vote, "Edit Pip" and "Write a new note" replaced Pip's note with "x", with no question or warning. The old one can't be got back.
- **Text that isn't English can get a verdict.** In Forgery, a Dutch paragraph pointed to the Colonel, at 64%, thanks to its *in*, *was*, *is* and *we*. A list of 600 made-up words with 12 *of*s among them pointed to Lady Ottoline.
- **A half-filled ballot goes without a question,** on Escape or a reload. The other forms ask first.
- **A killed browser loses its last saves, and the page doesn't say so.** Killed a second after a quick booking of four guests and a ballot, it came back with no party. Killed ten seconds after, it had everything.

### Too small to count

- A dropped .rtf file goes into the signed writing with its markup, and a UTF-16 file that has no byte order mark goes in as single letters.
- "You accuse…" is wider than a 320-pixel screen if the name is 24 letters with no space.
- One letter with 100,000 mixed accents, pasted in Forgery, froze the tab for over two minutes. Ordinary "glitch text" was quick.

### What I tried

All of it was on the built page, in Chromium. I left the arithmetic and most two-tab cases to the review above.

- A round played by touch, and eight long names on small, sideways and tablet screens. Forced colors and reduced motion.
- A ballot filled in by keyboard, Enter held down on each button that can't be undone, and an input method and mid-text typing in Forgery.
- Pasting text that comes with a picture, dragging text, dropping a folder, and canceling the file chooser.
- Coming back by the Back button, and waking a frozen tab, after another tab had changed the party. "Remove" left open while another tab removed someone else.
- 480 shuffles of four notes, which gave all 24 orders about evenly. 120 extreme prints, all of which drew whole.
- Guests called `__proto__`, `constructor` and `0`, in the standings and the sorted word table. NULs, half an emoji and a 200,000-letter word.
- A party in the first version's format with a note unmasked too soon, which could be finished. Five kinds of inconsistent saved party, which were all set aside.
