# Reviews
Of the bugs below, only 3 is still open. The owner has settled all the questions.

## 2027-01-08, at fa10bfe
"The Kent book" is TICKET.md's: `π1 A-D8 (D4+2, -A1, ±C3)` and its five plates, with line 2 as `after B2: View of Dover`.

### Bugs, worst first
**1. A checker signs a caption that she was never shown.**
- Input: Ann sends the Kent book to York, and examines all five gatherings at the bench, marking nothing. A cataloger then changes line 2 to `after B2: Plan of Calais`. Ann presses "Review and sign", and signs. On return, Plate 2 is marked missing.
- Right answer: Ann sees "Plan of Calais" before it's signed in her name. NOTES.md says "Nobody signs marks or captions that they haven't been shown", and TICKET.md says that the review gives the corrected caption.
- What it did: the review said only "Every leaf is present and sound." "Calais" was nowhere on her page, and the first press signed. The comparison then read "Plate 2, Plan of Calais: Sound, Missing, Worse" over her signature, with no "Dover" and no word of a correction. So she vouches for a plate that she never looked for.
- If the caption is changed while the review is open, the first press is stopped with "this has changed since you opened it. Please check it". But the review looks just as it did, and the second press signs.

**2. A link in one leaf's note cuts a column off the printed comparison.**
- Input: `A-D8`. The outgoing check marks C1 stained, with the note `Photo: https://photos.example.com/albums/2027/hasted_kent_vol1/IMG_20270108_164512_fore_edge.jpg`. The return check marks B2 missing and C1 loose. Print their comparison on A4, from Chromium.
- Right answer: the whole table is on the paper, since that's the shop's record of what changed on loan.
- What it did: the Change column, which says Worse or Better, was missing from every row, and the After note was cut off in mid-link. Nothing on the sheet says so. On a desktop screen, a slightly longer link pushed After and Change out of sight in the review before signing, though that can be scrolled.

**3. The bench's keys panic after its check is replaced, in a book whose formula has changed.** This is rare, and nothing is lost.
- Input: `π1 A8`. Ann's bench is open on π, and goes offline, and the server is restarted. From another device she discards the check. A cataloger changes the formula to `A8`, and she begins again. The first bench reconnects and shows gathering A. She presses Down, and then S.
- Right answer: A2 is marked stained.
- What it did, in 7 of 24 tries: no row was highlighted. Down gave "Something went wrong", from the panic "the cursor has left its gathering", and S gave "This book has no leaf π1." Clicking a row's button brought the keys back. With no restart, it didn't happen in 12 tries.

### For the owner to decide
These may be deliberate. All but the last were tried.
- **Should changing two lines' leaves count as a move?** TICKET.md says that changing a line's leaf is one, but also that lines are matched in the book's order. In the Kent book, Plate 2 was signed as stained, with the note "Tide mark". Saving `after D4: View of Dover` and `after B2: Map of Kent` was accepted with no warning, and the book's page then gave the stain and the note to "Map of Kent". Deleting `at end: Table of tides` and adding `at end: Index` as the last line was accepted too, and the missing Table of tides became a missing "Table of fares".
- **Should a name that only looks like another be refused?** A cataloger renamed themselves "аnn", with a Cyrillic а, and signed a check under it. A name with an invisible space was accepted too. README.md gives this limit.
- **Should an upgrade end the older invitations?** With the build of d8dce84, a cataloger invited a second address and was disabled. After upgrading, the link still made a cataloger. README.md gives this limit.
- **Should a signed check keep the book's description?** While a book was out, "Contemporary calf" was rewritten as "Rebacked", and the old words were on neither the book nor its check.
- **Should an unfinished return check stop a loan from being overdue?** Anyone can press "Check it back in" on an overdue book that's still away. It's then "Being checked", and no longer overdue, for as long as that check is left open.
- **Should one account be able to fill the disk?** README.md says that it can.

### What else was tried, with no bug found
All of it was with the built server, and the screens were in Chromium.
- About 50 formulas as catalogers write or mistype them, and 1,682 random books with brackets in their signatures and odd characters in their captions, each saved again as it was written.
- The endangered leaves and the comparisons of 30 random books, read off the page and compared with a separate model.
- A visitor, an assistant and a second cataloger calling what isn't theirs. Two corrections and a signing at once, 60 times. Two catalogers editing the same Plates field.
- Double clicks, keys pressed behind a dialog, marks made offline, a half-typed note in a check that's then replaced, and an edit form brought back by Back, a reload or a new tab after a check had begun.
- Restarts, with a disabled, an invited and a new ADMIN_EMAIL, and with another time zone. A journal that's cut short stops the start, with a clear message.
- 5,000 books with a loan each: the register's call took 0.7 s. With 500 plates, a key in the edit form took 0.2 s. With 32,000 leaves, that form took 13 s to open and 3 s a key, and a mark at the bench took 0.3 s.

## 2027-01-08, a second review, at e103330
The code is as it was at fa10bfe, so the three bugs above are still open. This review looked where that one didn't.

### Bugs, worst first
**4. An outage drops a gathering's marks, and still saves it as examined.**
- Input: `A-C8` is back from York, and Ann's bench is open on A. Her network goes down for 40 seconds. In the first two she presses Down, M, Down, Down, Down and L, and the bench shows A2 missing and A5 loose. At 25 seconds she presses E, which turns to B. Once the network is back, she finishes B and C, and signs.
- Right answer: the two marks are saved. Failing that, A isn't left as examined without them, or she's told which leaves to mark again. She passed A as having a missing leaf, and not as sound.
- What it did, in 6 of 6 tries, three of them with the server stopped instead: both marks were dropped, and A was saved as examined, with a green tick. The only notice was "The server can't be reached. Please try again.", or with the server stopped, two such as "That didn't get through, and wasn't saved." None named a mark, a leaf or a gathering, and by then she was looking at B. The review said "Every leaf is present and sound.", the first press signed, and Loans gave "No leaf changed".
- The review is her one chance to notice, and only if she remembers each mark. Marks that are clicked are dropped too, and their gathering is passed, but each gets a notice that names it, such as "A2 missing".

**5. A click beside the remarks box throws away what's typed in it.**
- Input: at the bench, press "Add remarks", and type `Upper board now detached, and the spine is chipped at the head`. Click once outside the box, or on a phone, tap there as one does to put the keyboard away.
- Right answer: the text is kept, or she's asked first. She pressed neither Save nor Cancel, and remarks, of up to 2,000 characters, are the only record of damage to a binding. After a reload, the page does quote such text back.
- What it did: the box closed as it does after Save, with no question or notice, and nothing was saved. It was empty when it was opened again, and neither Undo nor a reload brought the text back. A leaf's note is lost in the same way. The check was signed with neither, and Loans gave "No leaf changed", with no "See remarks".

### For the owner to decide
These may be deliberate, and NOTES.md gives most of them. All were tried.
- **Should a cataloger be told when their change to a formula is dropped?** One changed `A-D8` to `A-D8 E4`, and typed a description. Ann then began the outgoing check. The field went back to `A–D⁸` with no notice, and only the small print under Plates changed. Save succeeded, with the description and without E. Once Ann signs, that can't be mended.
- **Should a leaf that's found get back its flaws from earlier checks?** A2 was signed as stained, and then as missing. Taking Missing off in the outgoing check made it Sound. When the old stain was marked on return, the comparison said "1 leaf worse", which blames the borrower.
- **Should a checker be able to say that a flaw has got worse?** A2 went out stained, with the note "Small spot", and came back stained, with "Soaked in red wine". Loans gave "1 leaf changed", and not worse.
- **Should spaces alone count as a changed note?** Adding one to the end of "Small spot", and saving a note of one space on a sound leaf, gave "2 leaves changed". Each row's Before and After looked the same.
- **Should there be a way to take a checked book out of stock?** A sale from the shelf is refused, so it takes a made-up loan and a signed check. A book that's entered again to mend its formula can't have its stock number until the old entry is renumbered, and "In stock" then counts both.
- **Should People say that an invitation bounced?** When the mail relay refused the address, the invitation succeeded, and was listed as any other.

### What else was tried, with no bug found
All of it was with the built server, and the screens were in Chromium. out/backup wasn't tried, since this copy of Stet lacks the tool that `stet deploy` needs.
- An upgrade from the first release, 03d79d4, with its samples, an open bench and odd signatures. Going back to that release is refused, and loses nothing.
- Mail through a relay that's down over a restart, and invitations that are repeated, disabled or withdrawn. Joining and signing a check over plain HTTP, under a name in HOSTS. A second server on the same data, and a disk that refuses writes, which gives a clear refusal.
- Sorting, searching and filtering both lists, with accents, long s, markup and punctuation. Bad page numbers and addresses, odd due dates, and browsers 25 hours apart.
- The keys and the focus through every dialog, typing ahead on a slow line, double taps on "Review and sign", a session that ends under a half-typed note, and Back after signing out.
- Screens 360 and 700 pixels wide. Printing in dark mode, with 184 changes, and with a gathering of 64 leaves.
- 2,244 calls with one argument made odd, and about 5,000 random presses by three tabs at a time on one book, with outages. Nothing panicked.
- A book with 300 checks. 2,000 books with 4,000 loans: each list opened in under a second. With 1,656 stained leaves, the review took 3 s to open and the comparison 5 s. With 32,000 leaves, the book's page and a signed check's each took 13 s.
