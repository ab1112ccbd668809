# Reviews

## 2027-01-08, at fa10bfe
"The Kent book" is TICKET.md's: `π1 A-D8 (D4+2, -A1, ±C3)` and its five plates, with line 2 as `after B2: View of Dover`.

### Bugs, worst first
**1. A checker signs a caption that she was never shown.**
- Input: Ann sends the Kent book to York, and examines all five gatherings at the bench, marking nothing. A cataloger then changes line 2 to `after B2: Plan of Calais`. Ann presses "Review and sign", and signs. On return, Plate 2 is marked missing.
- Right answer: Ann sees "Plan of Calais" before it's signed in her name. NOTES.md says "Nobody signs marks or captions that they haven't been shown", and TICKET.md says that the review gives the corrected caption.
- What it did: the review said only "Every leaf is present and sound." "Calais" was nowhere on her page, and the first press signed. The comparison then read "Plate 2, Plan of Calais: Sound, Missing, Worse" over her signature, with no "Dover" and no word of a correction. So she vouches for a plate that she never looked for.
- If the caption is changed while the review is open, the first press is stopped with "this has changed since you opened it. Please check it". But the review looks just as it did, and the second press signs.

**2. A link in one leaf's note cuts a column off the printed comparison.**
- Input: `A-D8`. The outgoing check marks C1 stained, with the note `Photo: https://photos.example.com/albums/2027/hasted_kent_vol1/IMG_20270108_164512_fore_edge.jpg`. The return check marks B2 missing and C1 loose. Print their comparison on A4, from Chromium.
- Right answer: the whole table is on the paper, since that's the shop's record of what changed on loan.
- What it did: the Change column, which says Worse or Better, was missing from every row, and the After note was cut off in mid-link. Nothing on the sheet says so. On a desktop screen, a slightly longer link pushed After and Change out of sight in the review before signing, though that can be scrolled.

**3. The bench's keys panic after its check is replaced, in a book whose formula has changed.** This is rare, and nothing is lost.
- Input: `π1 A8`. Ann's bench is open on π, and goes offline, and the server is restarted. From another device she discards the check. A cataloger changes the formula to `A8`, and she begins again. The first bench reconnects and shows gathering A. She presses Down, and then S.
- Right answer: A2 is marked stained.
- What it did, in 7 of 24 tries: no row was highlighted. Down gave "Something went wrong", from the panic "the cursor has left its gathering", and S gave "This book has no leaf π1." Clicking a row's button brought the keys back. With no restart, it didn't happen in 12 tries.

### For the owner to decide
These may be deliberate. All but the last were tried.
- **Should changing two lines' leaves count as a move?** TICKET.md says that changing a line's leaf is one, but also that lines are matched in the book's order. In the Kent book, Plate 2 was signed as stained, with the note "Tide mark". Saving `after D4: View of Dover` and `after B2: Map of Kent` was accepted with no warning, and the book's page then gave the stain and the note to "Map of Kent". Deleting `at end: Table of tides` and adding `at end: Index` as the last line was accepted too, and the missing Table of tides became a missing "Table of fares".
- **Should a name that only looks like another be refused?** A cataloger renamed themselves "аnn", with a Cyrillic а, and signed a check under it. A name with an invisible space was accepted too. README.md gives this limit.
- **Should an upgrade end the older invitations?** With the build of d8dce84, a cataloger invited a second address and was disabled. After upgrading, the link still made a cataloger. README.md gives this limit.
- **Should a signed check keep the book's description?** While a book was out, "Contemporary calf" was rewritten as "Rebacked", and the old words were on neither the book nor its check.
- **Should an unfinished return check stop a loan from being overdue?** Anyone can press "Check it back in" on an overdue book that's still away. It's then "Being checked", and no longer overdue, for as long as that check is left open.
- **Should one account be able to fill the disk?** README.md says that it can.

### What else was tried, with no bug found
All of it was with the built server, and the screens were in Chromium.
- About 50 formulas as catalogers write or mistype them, and 1,682 random books with brackets in their signatures and odd characters in their captions, each saved again as it was written.
- The endangered leaves and the comparisons of 30 random books, read off the page and compared with a separate model.
- A visitor, an assistant and a second cataloger calling what isn't theirs. Two corrections and a signing at once, 60 times. Two catalogers editing the same Plates field.
- Double clicks, keys pressed behind a dialog, marks made offline, a half-typed note in a check that's then replaced, and an edit form brought back by Back, a reload or a new tab after a check had begun.
- Restarts, with a disabled, an invited and a new ADMIN_EMAIL, and with another time zone. A journal that's cut short stops the start, with a clear message.
- 5,000 books with a loan each: the register's call took 0.7 s. With 500 plates, a key in the edit form took 0.2 s. With 32,000 leaves, that form took 13 s to open and 3 s a key, and a mark at the bench took 0.3 s.
