# Leaf by Leaf

Leaf by Leaf is a web app for a rare bookseller. It records the condition of a book before it goes to a fair or a customer and again when it comes back, so that the shop can see what happened to it while it was away.

An old book is sewn from *gatherings*, which are bundles of folded sheets. Each sheet makes two leaves, which are *partners*. If one goes missing or comes loose, the other is likely to follow, so the app draws the folds and flags that leaf as *endangered*.

Two kinds of people sign in. A *cataloger* enters the books and looks after the accounts. An *assistant* checks the books, as a cataloger also can. In a *check*, they go through a book a gathering at a time, on a screen called the *bench*, and mark leaves as missing, loose or stained. A last screen, the *review*, shows them what they found before they sign it.

## Trying it
Start the server from this folder. The two settings add the first cataloger, and the data is saved in data/.

    ADMIN_EMAIL=you@example.com ADMIN_PASSWORD=a-long-password stet run

1. Open http://127.0.0.1:8080, and sign in with that address and password.
2. Press **Enter a book**. Give it a title and a stock number, and under **Gatherings** type `A-B8`, which means two gatherings, A and B, of eight leaves each. Press **Add to the register**.
3. Press **Send out**, name a fair, and press **Begin the outgoing check**. This opens the bench.
4. Press **Stained** beside A1. Press **Mark as examined** for A and again for B, then **Review and sign**, and then **Sign as Cataloger**. The book is now out.
5. Click the book's title, and press **Check it back in**. The stain is already marked. Press **Missing** beside A3, and examine and sign as before.
6. Click **1 leaf worse** to compare the two checks. The page says that A3 has gone from sound to missing, and that its partner, A6, is newly endangered. You can print it, or find it again under **Loans**.

Under **People** you can give your own name and invite the others. `stet run` prints the invitations instead of mailing them. An empty register also offers three sample books for practice.

### Describing a real book
What's typed under Gatherings is the book's *formula*, such as `π1 A-R8 (-A1, ±D3, F4+2) S4`. Each gathering is named by its *signature*, the mark that its printer gave it.
- `π1` is a single leaf, which has no partner.
- `-A1` says that the leaf A1 was cut out before the book was issued, and left a *stub*.
- `±D3` says that D3 is a *cancel*, a replacement from the printer. It's checked as D3 would be.
- `F4+2` says that two *inserts* follow F4. They're named F4+1 and F4+2.

A *plate* is an illustration that was bound in separately. List each on a line under Plates, with its place and its *caption*, as in `after C4: Map of Kent`. Once a book has a check, its formula and plates are fixed, but a cataloger can still correct a caption. NOTES.md has the detailed rules.

## What's proved
A proof covers every input, where a test tries only some. This command checks both, and needs Node 22.15, Chromium and Python 3:

    stet prove && stet test --scripts

The three rules of the brief, SPEC.md, are proved:
1. **Within a gathering, the first leaf always pairs with the last,** the second with the next to last, and so on. Plates, inserts, cancels and stubs never change that.
2. **A signed check can't be changed or removed by anyone.**
3. **Only a cataloger can alter an unchecked book's structure.** Nobody can alter a checked book's, though its captions can be corrected.

So are the rules below, where "leaf" includes single leaves, cancels, inserts and plates, but not stubs. The proofs are about what's saved, sent and worked out. What a screen or a printout shows of that is only tested. They take it on trust that Stet's store and its other libraries work as they say.

### No call to the server can break these
These rules, and the brief's second and third, are also checked on every save (src/state.stet).
- Only a cataloger enters, edits or removes a book, corrects a caption, records or undoes a sale, or changes someone's name.
- No account is given a name that another has, and no two books have the same stock number, ignoring case and the spaces around them. Accounts that already shared a name may keep it.
- A book that has a check stays in the register, and each of its plates keeps its number and its place. A caption can be changed to anything, even another plate's.
- A check only begins once the one before it is signed. It starts unsigned, with that one's marks and leaf notes, with nothing examined and no remarks. It records how many times its book's captions had been corrected, and that never changes.
- Only whoever began a check can mark or sign it, and only they or a cataloger can discard it.
- A check only marks leaves that the book has. After an upgrade, the server also checks this of the older data.
- The marks that Missing sets aside are never signed, or passed to the next check.
- A check is only signed once every gathering is marked as examined. Signing leaves its marks, notes and remarks as they stood, and records the checker's name and the book's title and stock number as they are at that moment.
- The borrower that a signed check names never changes, and nor do the captions that are on record for it. That they're the ones the book had at the signing is only tested.
- Every loan has an outgoing check, and the check after that can't begin another loan. A loan never changes once the book is back.
- A book is only sold while it's out, and gets no other check unless the sale is undone.

### These hold for the calls that the server has today
A call that's added later would need its own proof (src/checks.stet, src/catalog.stet and src/loans.stet).
- A checker can always mark any leaf in their unsigned check. A press puts one flaw on or takes it off, and keeps the leaf's note and its other flaws, even from a screen that's out of date. Missing is the exception: it sets the other flaws aside, and they come back if it's taken off in the same check.
- A mark or a note changes only its own leaf, examining changes only its own gathering, and a remark changes only the remarks. That a note or a remark is saved as it was typed is only tested.
- Work at the bench is only saved in the check that it was done in. This goes by the check's id, and it's only tested that a new check never has a discarded one's.
- A screen signs or discards one version of a check, and is refused if the marks, notes, remarks or captions have changed since. That it's the version on the screen is only tested.
- A check is dated when it's signed. Its screen is sent that date and the name as they were saved, and the signer's present name. If its captions have been corrected since, it's sent the ones on record too.
- Editing a book, as in correcting a caption, changes no check or loan. So every mark, note and examined gathering stays.
- Each plate whose caption is corrected during a check is among those that are worked out for its review, even if a later save restores the caption. That the review shows them, and no others, is only tested.
- Sending a book out or amending its loan never sets a due date that has passed in the server's time zone.
- A loan is overdue exactly when the book is out and its due date is before today. It stops being out when its return check begins. Working out today's date, and whether the book is out, is only tested.

### These hold for how folds and comparisons are worked out
Their code is in share/.
- Each leaf of a folded sheet is its partner's partner. A single leaf, an insert and a plate have no partner.
- A leaf of a folded sheet is endangered exactly when it's still attached and its partner is missing or loose, so never if its partner is a stub. An insert or a plate is endangered exactly when it's still attached and its leaf is missing or loose. A single leaf and a plate at the end never are.
- Every plate, insert and uncut leaf that's saved with a book is one that a check can mark. A stub is never listed as missing, or in a comparison.
- The lists of missing, loose, stained, endangered and newly endangered leaves have every such leaf and no other, each once and in the book's order. So does a comparison, of the leaves whose marks or note differ. That this order puts plates and inserts where the cataloger meant is only tested.
- A leaf is called worse, and counted so, exactly when it has a new flaw and wasn't missing. It's better exactly when it has been found, in any state, or has lost a flaw and gained none. "Note changed" means that its marks are the same.
- Putting Missing on a leaf and taking it off again leaves its marks and note as they were.

## What's only tested
- **The screens** show the right drawings, tables and totals, and the review shows every mark and note. Each screen gets the checks that it should, and loads only their leaf notes.
- **Formulas and plates** are read, written and numbered correctly. share/whole_book.tests compares generated books with a plain model of the rules.
- **Each mark that the bench shows** is saved or named as lost, and no gathering is passed without its marks. src/outages.tests tries random presses among outages, lost replies, a full disk and reloads. The compiler checks that the page only sends marks through the code that does this.
- **Typing is kept** in a box at a click outside, and the edit form warns when a check takes back a change to the formula.
- **Nothing is cut off** a comparison, a signed check or the review, on A4, a desktop or a phone, even if every text is one longest word.
- **A corrected caption** is saved as it was typed, and the book's page, an open bench and the review then give it wherever they list that plate.
- **Calls are accepted when they should be,** and refused in the right words. src/stages.tests has each kind of person try each step of a check or a loan, at each stage of a book's life. Changing the borrower stops an old screen from signing.
- **The register knows where each book is,** and takes today's date from the server's time zone. That's tried in three zones and over a change of the clocks.
- **Accounts** work as they should, in signing in, inviting and giving roles. Disabling or demoting a cataloger deletes their open invitations, and every save also checks that the recorded sender of each one is still a cataloger.
- **Visitors and disabled accounts see nothing,** and an assistant can't learn an email address. The compiler also checks that one function alone can read a borrower, and that takes a signed-in user.
- **The data survives** screens that are out of date, people acting at once, lost replies and crashes.
- **The largest inputs work.** The tests try the largest book, with and without 500 plates and the most inserts, correcting all 500 captions at once, an atlas on a phone, and 81 checks with the longest note on each of 1,472 leaves.

That last test is too slow for `stet test`. After `stet build`, run it with `(cd "$(mktemp -d)" && PORT=8099 PROGRAM="$OLDPWD/tmp/main" "$OLDPWD/slow/long_history.py" && rm -r data)`.

## Limits
- **Closing or reloading the page during an outage loses what it hadn't saved.** That's the marks that were put on or taken off, the gatherings that were marked as examined or to be looked at again, and a note or remarks whose Save hadn't finished. A desktop browser asks first, but a phone may not. When the checker next opens that check in the same browser, it names each lost mark, but not the rest. Another device can't name them, and nor can a browser whose storage is full or has been cleared, as a private window's is. If the page stays open, the marks and gatherings are saved when the outage ends, and a note or remarks may need Save again.
- **A mark that was saved just as the page closed can later be named as lost.** The browser never heard that it was saved, so it names the mark if that leaf is changed afterwards, as on another device. Dismiss clears it.
- **A checked book's lines are matched to its plates in the book's order.** So exchanging two lines for one place, such as two that are `at end`, only exchanges their captions. So does exchanging two lines' leaves. Any save that leaves the same number of plates in each place is taken for a correction of captions. Each plate's number, marks and note stay where they were, so this is no way to reorder or replace plates.
- **Names that only look alike count as different.** "Ann" with an invisible space or a Cyrillic А is another name, so a cataloger who takes it and keeps it passes for Ann everywhere but under People, which gives the addresses.
- **So do stock numbers that only look alike.** `S-1` is accepted a second time if it has an invisible space in it, and the register then seems to have two books with one number.
- **An upgrade ends no invitations.** If one was sent before senders were recorded, by a cataloger who has since left, it works for up to a week, unless another cataloger is disabled or demoted first. Look over People after upgrading, and delete any such invitation.

## A known bug
**The bench's keys can stop working after its check is replaced.** It takes a bench that's offline while its check is discarded, the book's formula is changed, and the same checker begins again elsewhere. When it reconnects, no row may be highlighted. Down then gives "Something went wrong", and a key that marks is refused, and named as lost, for a leaf that the book no longer has. Nothing that was saved is harmed, and clicking a row's button or reloading brings the keys back.

## Finding your way
- share/ has the bookbinding: gatherings, formulas, plates, a leaf's condition and comparisons.
- src/ is the server. state.stet has the data and lists its rules, access.stet says who may do what, and captions.stet says how corrected captions are kept.
- site/src/ is the page. folds.stet draws the gatherings, bench.stet is where a book is checked, and presses.stet saves its marks.
- Each .tests file covers the module or the subject that it's named for, and src/helpers.tests has the steps that they share.

The page uses Stet's look, data_table, dialog, tabs, tooltips, shortcuts, avatar and icons. It leaves out diff_view, which compares text and not leaves; sortable, since the formula gives the gatherings' order; tree_view and zoomable, since the drawings show the nesting and wrap to fit; and combobox, since a borrower is free text. Each result shows in place, so there are no toasts.

## Putting it online
Stet's pages are experimental, and `stet doc KNOWN.pages` lists their known bugs.

**Anyone who is signed in can fill the disk.** Nothing limits the number of checks or notes, signed checks can't be removed, and each edit saves its whole check again. Once a book has a signed check, each save that corrects a caption also keeps a copy of its gatherings and plates. The server holds them all in memory too. slow/long_history.py writes about 7 GB in a minute or so.

For a hosting service, run `stet release --verify --target x86_64-linux-gnu` and then `stet deploy docker`, which adds a Dockerfile and out/backup. Ship everything in out/, and give it these settings. `stet doc DEPLOY BACKUPS` has the rest.
- HOST=0.0.0.0 serves other machines, and PORT is 8080 by default. HOSTS lists the names that people call it by, separated by commas, such as notes.example.com or a router's nas.lan or nas.fritz.box. The server refuses any other, apart from an address or a local name such as localhost.
- STET_BEHIND_PROXY=https says that a proxy in front of it handles TLS. With no proxy, as on a local network, set it to `none`. Passwords and cookies then travel unencrypted.
- DATA is the folder that it saves in, which has to be on a disk that lasts. After the first start, set DATA_THERE=1, so that it won't start empty if that disk is missing. Back it up with `out/backup --from FOLDER --to NEW_FOLDER`, and never with cp.
- ADMIN_EMAIL and ADMIN_PASSWORD add a cataloger. Use an address that's yours, since its mail can reset the password. If no cataloger can sign in, a new address adds another. Any cataloger can demote or disable the others, which deletes the invitations that those sent and nobody has accepted.
- TZ is the shop's time zone, such as Europe/London, which decides when a loan is overdue.
- SMTP is the mail relay's HOST:PORT, and SMTP_LOGIN is user:password@HOST if it needs a login. MAIL_FROM is the sender's address, and SITE_URL is where a mail's links lead.
