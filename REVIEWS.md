# Reviews

## 2027-01-09, at 04d875d

One small bug, which takes two tabs. I found no wrong verdict, wrong score or panic.

### The bug: a played note is dealt again in a new game

1. Book the sample case's four guests as a party, and finish round 1.
2. In tab A, choose "Edit Pip" and leave the form open. It says "The unsigned note has been played."
3. In tab B, choose "New game" and confirm. Then remove Pip, or rename Pip to Pippa.
4. In tab A, choose "Take the print".

**The right answer:** Pip is booked as a new guest who has yet to write. README.md says that a new game asks every guest for a new note, and that a form's sealed note "comes along only within the round that it was written for". That is what happens if tab B chooses "Next round" instead.

**What it did:** Pip was booked with the last game's note, "Okay so I did go downstairs…", and left off "Yet to write". Once the others had written, that note was dealt again, though the room had seen it unmasked. If tab B instead clears the party and books someone else, the played note comes into that party too.

### For the owner to decide

README.md names these gaps, or allows them. I saw each one.

- **Padding can steer a verdict.** Repeats don't count toward a minimum, but they stay in the print. In Forgery, Pip's note points to Pip, at 94%. With "of the which" typed 40 times after it, it points to Lady Ottoline, at 81%. A note that fools the page earns its author 2 points.
- **Lightly changed copies pass as new writing.** 100 of Pip's signed words, with every eighth changed, are matched to Pip with nothing left out. A 40-word note, given twice with such changes, gets a verdict. Four 100-word samples, each given five times that way, earn a track record of 20 out of 20.
- **Ordinary play can give an author away.** If a guest is booked after the room has seen the notes, the one new note is theirs. Correcting a name when three of four notes are unmasked restarts the round with the same notes, so the room knows every author. The form warns of the lost points, but not of that.
- **Anyone can replace a sealed ballot.** Choosing Pip's name and handing in blanks wipes Pip's answers, and the box looks the same afterward.
- **Forgery can unmask a note** that shares eight words in a row with its author's signed writing. Pasted there, it got "Pip's print was taken without 10 words".
- **When two tabs save in the same instant, one change is lost without a word.** With scripted clicks, that happened in 3 of 3 tries with two added notes, and in 3 of 3 with two ballots. People who share one device are unlikely to manage it.

### Too small to count

- A right-to-left name scrambles the figures beside it. The dry run's "נועה: 3 of 3" is drawn with the first 3 to the left of the name.
- A new note's form that stays open while another tab plays that whole round is accepted for the next one. The note hasn't been played, so nobody is hurt.
- If every guest is removed one by one, the next guests inherit the round's number and the room's and the page's totals. "Clear the party" resets those.

### What I tried

All of it was on the built page, in Chromium.

- Ten random evenings of three rounds, with 2 to 8 guests, against a separate Python program written from README.md. They had texts at the minimums, repeats, copied passages, ballots, added notes and reloads. All 132 verdicts agreed, as did the likenesses, track records, points, winners and standings.
- Two guests with the same counts, an added note that makes 5,000 and 5,001 words, and the same note added from two tabs at once.
- Eight guests with 5,000-word samples and notes, and 120,000 words in the form and in Forgery. No step took a second.
- Emoji, look-alike, right-to-left and HTML names. Files that were empty, cut short, added twice or not UTF-8, or had a byte order mark and Windows line ends.
- Double clicks at six screen sizes, Escape pressed again and again, Undo after a note was sealed, and forms, Forgery and a scrap left open while another tab changed the party.
- Storage that was full or blocked, and a saved party that was cut short.
