# Leaf by Leaf

A rare bookseller's condition register. A cataloger enters a book's gatherings as a collation formula, such as `π1 A-R8 (-A1, ±D3, F4+2) S4`, which has a single leaf, a stub, a cancel and two inserts, and lists its plates, as in `after C4: Map of Kent`, whose captions they can correct at any time. Assistants check the copy before it goes to a fair or a customer and again when it's back, marking leaves and plates as missing, loose or stained, and sign what they found. The app draws the folds, flags each leaf whose partner has come away, and lists what changed between any two signed checks. NOTES.md has the rules, and any questions that are open.

    ADMIN_EMAIL=you@example.com ADMIN_PASSWORD=… stet run    # then open http://127.0.0.1:8080
    stet prove && stet test --scripts                        # needs Node 22.15, Chromium and Python 3

Those two settings add the first cataloger. Sign in, and under People give your own name and invite the others. `stet run` prints the invitations instead of mailing them. An empty register offers three unchecked sample books, for practice.

## What's proved
Here "leaf" includes single leaves, cancels, inserts and plates, but not stubs. The proofs are about what's saved, sent and worked out. What a screen or a printout shows of that is only tested.

**No call to the server can break these rules** (src/state.stet), and each is checked on every save too:
- A signed check is never changed or removed, and nor is the borrower that it names.
- Only a cataloger enters, edits or removes a book, corrects a caption, records or undoes a sale, or changes someone's name.
- No account is given a name that another has, ignoring case and the spaces around it. Accounts that already shared one may keep it.
- No two books have the same stock number, ignoring case and the spaces around it.
- A book that has a check keeps its gatherings, with their stubs, cancels, inserts and plates, and stays in the register. Each plate keeps its number and its place. Its caption can be changed to anything, even another plate's.
- The captions that are on record for a signed check never change, whatever is corrected afterwards. That they're the ones the book had at the signing is only tested.
- Only whoever began a check can mark or sign it, and only they or a cataloger can discard it.
- A check only marks leaves that the book has. After an upgrade, the server also checks this of the older data.
- A check only begins once the one before it is signed. It starts unsigned, with that one's marks and leaf notes, with nothing examined and no remarks.
- A new check records how many times its book's captions had been corrected, and that never changes.
- Marking a leaf Missing sets its other marks aside. Those are never signed, or passed to the next check.
- Signing leaves a check's marks, notes and remarks as they stood.
- A check is only signed once every gathering is marked as examined. It records the checker's name, and the book's title and stock number, as they are at that moment.
- Every loan has an outgoing check, and the check after that can't begin another loan. A loan never changes once the book is back.
- A book is only sold while it's out, and gets no other check unless the sale is undone.

**These hold for the calls that the server has today** (src/checks.stet, src/catalog.stet and src/loans.stet). A call that's added later would need its own proof.
- A screen signs or discards one version of a check, and is refused if the marks, notes, remarks or captions have changed since. That it's the version on the screen is only tested.
- Saving a checked book records every plate whose caption is new, and no later save takes that back, even one that restores the caption. So each plate that's corrected during a check is among those that are worked out for its review. That the review shows them, and no others, is only tested.
- A check is dated when it's signed.
- A signed check's screen is sent the name and date as they were saved, and the signer's present name. If its captions have been corrected since, it's sent the ones on record too.
- Editing a book, as in correcting a caption, changes no check or loan. So every mark, note and examined gathering stays.
- Work at the bench is only saved in the check that it was done in. This goes by the check's id, and it's only tested that a new check never has a discarded one's.
- A mark or a note changes only its own leaf, examining changes only its own gathering, and a remark changes only the remarks. That a note or a remark is saved as it was typed is only tested.
- A checker can always mark any leaf in their unsigned check. A press puts one flaw on or takes it off, and keeps the leaf's note and its other flaws, even from a screen that's out of date. Missing is the exception: it sets the other flaws aside, and they come back if it's taken off in the same check.
- Sending a book out or amending its loan never sets a due date that has passed in the server's time zone.
- A loan is overdue exactly when the book is out and its due date is before today. Working out today's date, and whether the book is out, is only tested. It stops being out when its return check begins.

**These hold for how folds and comparisons are worked out** (share/):
- In a gathering as it was folded, the first leaf pairs with the last, and so on inward, and each is its partner's partner. Plates, inserts, cancels and stubs never change that. A single leaf, an insert and a plate have no partner.
- A leaf of a folded sheet is endangered exactly when it's still attached and its partner is missing or loose, so never if its partner is a stub. An insert or a plate is endangered exactly when it's still attached and its leaf is missing or loose. A single leaf and a plate at the end never are.
- Every plate, insert and uncut leaf that's saved with a book is one that a check can mark. If one wasn't missing, and is lost or gains a flaw, a comparison lists it as worse.
- A stub is never listed as missing, or in a comparison.
- The lists of missing, loose, stained, endangered and newly endangered leaves have every such leaf and no other, each once and in the book's order. So does a comparison, of the leaves whose marks or note differ. That this order puts plates and inserts where the cataloger meant is only tested.
- A leaf is called worse, and counted so, exactly when it has a new flaw and wasn't missing. It's better exactly when it has been found, in any state, or has lost a flaw and gained none. "Note changed" means that its marks are the same.
- Putting Missing on a leaf and taking it off again leaves its marks and note as they were.

The proofs take it on trust that Stet's store and its other libraries work as they say.

## What's only tested
- Everything on the screens: the drawings, tables and totals, and that the review before signing shows every mark and note.
- That each mark that the bench shows is saved or named as lost, and that no gathering is passed without its marks. src/outages.tests draws presses among outages, lost replies, a full disk and reloads. The compiler checks that the page only sends marks through the code that does this.
- That a box keeps its typing at a click outside, and that the edit form warns when a check takes back a change to the formula.
- That a comparison, a signed check and the review fit the width of A4, a desktop and a phone, with every text one longest word.
- Which checks a screen gets: the one that it asked for, the two to compare, and the last signed one for a book's condition.
- That changing the borrower stops an old screen from signing.
- That the other calls are accepted when they should be, and the words of refusals. src/stages.tests has each kind of person try each step of a check or a loan, at each stage of a book's life.
- Reading and writing formulas and plates, and numbering the plates. share/whole_book.tests compares generated books with a plain model of the rules.
- That a correction is accepted and saved as it was typed, and that the book's page, an open bench and the review before signing then give it wherever they list that plate.
- Where each book is, which includes whether it's out.
- That the screens take today's date from the server's time zone, in three zones and over a change of the clocks.
- Accounts: signing in, invitations, and who may make someone a cataloger.
- That a leaver's invitations are deleted. Every save also checks that the recorded sender of each open one is still a cataloger.
- That visitors and disabled accounts see nothing, and that an assistant can't learn an email address. The compiler also checks that one function alone can read a borrower, and that takes a signed-in user.
- That a screen only loads the leaf notes of the checks that it shows.
- Other screens that are out of date, people acting at once, lost replies, crashes, the largest book, with and without 500 plates and the most inserts, correcting all 500 captions at once, an atlas on a phone, and 81 checks with the longest note on each of 1,472 leaves.

That last test is too slow for `stet test`. After `stet build`, run it with `(cd "$(mktemp -d)" && PORT=8099 PROGRAM="$OLDPWD/tmp/main" "$OLDPWD/slow/long_history.py" && rm -r data)`.

## Limits
- **Closing or reloading the page during an outage loses what it hadn't saved.** That's the marks that were put on or taken off, the gatherings that were marked as examined or to be looked at again, and a note or remarks whose Save hadn't finished. A desktop browser asks first, but a phone may not. When the checker next opens that check in the same browser, it names each lost mark, but not the rest. Another device can't name them, and nor can a browser whose storage is full or has been cleared, as a private window's is. If the page stays open, the marks and gatherings are saved when the outage ends, and a note or remarks may need Save again.
- **A checked book's lines are matched to its plates in the book's order.** So exchanging two lines for one place, such as two that are `at end`, only exchanges their captions. So does exchanging two lines' leaves. Any save that leaves the same number of plates in each place is taken for a correction of captions. Each plate's number, marks and note stay where they were, so this is no way to reorder or replace plates.
- **Names that only look alike count as different.** "Ann" with an invisible space or a Cyrillic А is another name, so a cataloger who takes it and keeps it passes for Ann everywhere but under People, which gives the addresses.
- **So do stock numbers that only look alike.** `S-1` is accepted a second time if it has an invisible space in it, and the register then seems to have two books with one number.
- **An upgrade ends no invitations.** If one was sent before senders were recorded, by a cataloger who has since left, it works for up to a week, unless another cataloger is disabled or demoted first. Look over People after upgrading, and delete any such invitation.

## A known bug
**The bench's keys can stop working after its check is replaced.** It takes a bench that's offline while its check is discarded, the book's formula is changed, and the same checker begins again elsewhere. When it reconnects, no row may be highlighted. Down then gives "Something went wrong", and a key that marks is refused, and named as lost, for a leaf that the book no longer has. Nothing that was saved is harmed, and clicking a row's button or reloading brings the keys back. It's bug 3 in REVIEWS.md.

## Finding your way
- share/ has the bookbinding: gatherings, formulas, plates, a leaf's condition and comparisons.
- src/ is the server. state.stet has the data and its rules, and access.stet says who may do what.
- site/src/ is the page. folds.stet draws the gatherings, bench.stet is where a book is checked, and presses.stet saves its marks.

The page uses Stet's look, data_table, dialog, tabs, tooltips, shortcuts, avatar and icons. It leaves out diff_view, which compares text and not leaves; sortable, since the formula gives the gatherings' order; tree_view and zoomable, since the drawings show the nesting and wrap to fit; and combobox, since a borrower is free text. Each result shows in place, so there are no toasts.

## Putting it online
Stet's pages are experimental, and `stet doc KNOWN.pages` lists their known bugs.

**Anyone who is signed in can fill the disk.** Nothing limits the number of checks or notes, signed checks can't be removed, and each edit saves its whole check again. Once a book has a signed check, each save that corrects a caption also keeps a copy of its gatherings and plates. The server holds them all in memory too. slow/long_history.py writes about 7 GB in a minute or so.

For a hosting service, run `stet release --verify --target x86_64-linux-gnu` and then `stet deploy docker`, which adds a Dockerfile and out/backup. Ship everything in out/, and give it these settings. `stet doc DEPLOY BACKUPS` has the rest.
- HOST=0.0.0.0 serves other machines, and PORT is 8080 by default. HOSTS lists the names that people call it by, separated by commas, such as notes.example.com or a router's nas.lan or nas.fritz.box. The server refuses any other, apart from an address or a local name such as localhost.
- STET_BEHIND_PROXY=https says that a proxy in front of it handles TLS. With no proxy, as on a local network, set it to `none`. Passwords and cookies then travel unencrypted.
- DATA is the folder that it saves in, which has to be on a disk that lasts. After the first start, set DATA_THERE=1, so that it won't start empty if that disk is missing. Back it up with `out/backup --from FOLDER --to NEW_FOLDER`, and never with cp.
- ADMIN_EMAIL and ADMIN_PASSWORD add a cataloger. Use an address that's yours, since its mail can reset the password. If no cataloger can sign in, a new address adds another. Any cataloger can demote or disable the others, which deletes the invitations that those sent and nobody has accepted.
- TZ is the shop's time zone, such as Europe/London, which decides when a loan is overdue.
- SMTP is the mail relay's HOST:PORT, and SMTP_LOGIN is user:password@HOST if it needs a login. MAIL_FROM is the sender's address, and SITE_URL is where a mail's links lead.
