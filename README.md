# Leaf by Leaf

A rare bookseller's condition register. A cataloger enters a book's gatherings as a collation formula, such as `π1 A-R8 (-A1, ±D3, F4+2) S4`, which has a single leaf, a stub, a cancel and two inserts, and lists its plates, as in `after C4: Map of Kent`, whose captions they can correct at any time. Assistants check the copy before it goes to a fair or a customer and again when it's back, marking leaves and plates as missing, loose or stained, and sign what they found. The app draws the folds, flags each leaf whose partner has come away, and lists what changed between any two signed checks. NOTES.md has the rules, and any questions that are open.

    ADMIN_EMAIL=you@example.com ADMIN_PASSWORD=… stet run    # then open http://127.0.0.1:8080
    stet prove && stet test --scripts                        # needs Node 22.15, Chromium and Python 3

Those two settings add the first cataloger. Sign in, and under People give your own name and invite the others. `stet run` prints the invitations instead of mailing them. An empty register offers three unchecked sample books, for practice.

## What's proved
A leaf here may be a single leaf, a cancel, an insert or a plate, but never a stub.

**No call to the server can break these rules** (src/state.stet), and each is checked on every save too:
- A signed check is never changed or removed, and nor is the borrower that it names.
- Only a cataloger enters, edits or removes a book, corrects a caption, records or undoes a sale, or changes someone's name.
- No account is given a name that another has, ignoring case and the spaces around it. Accounts that already shared one may keep it.
- No two books have the same stock number. That the samples' own numbers differ is checked as they load.
- A book that has a check keeps its gatherings, with their stubs, cancels, inserts and plates, and stays in the register. Only its captions can change, and each plate keeps its number and its place.
- The captions that a book had when a check was signed stay on record, whatever is corrected afterwards.
- Only whoever began a check can mark or sign it, and only they or a cataloger can discard it.
- A check only marks leaves that the book has. This is also checked of the saved rows, when a start finds that another release wrote them.
- A check only begins once the one before it is signed. It starts unsigned, with that one's marks and leaf notes, with nothing examined and no remarks.
- The marks that Missing hides are never signed, and a new check has none.
- Every edit gives a check a new revision, and signing leaves its marks, notes and remarks as they stood.
- A check is only signed with every gathering marked as examined, and under the name that the checker's account has at that moment, and the book's title and stock number at that moment.
- Every loan has an outgoing check, and the check after that can't begin another loan. A loan never changes once the book is back.
- A book is only sold while it's out, and gets no other check unless the sale is undone.

**These hold for today's calls** (src/checks.stet, src/catalog.stet and src/loans.stet). A call that's added later would need its own claims.
- A check is sent with the revision that stands for its marks, and can only be signed or discarded by its current revision. So nobody signs marks that their screen wasn't sent, or with a revision from before a caption was corrected. A check is dated when it's signed.
- A check is sent with its sign-off as it was saved, and with the present name of its checker's account. That the screens show both is only tested.
- A signed check is sent with the captions on record for it, unless the book still has those. That its page and a comparison give them is only tested.
- Editing a book, as in correcting a caption, changes no check or loan. So every mark, note and examined gathering stays.
- A mark, a note, a remark or an examined gathering is only saved in the check whose id came with it, and changes no other check. A gathering is only marked as examined, or unmarked, by a call that names it. That a note or a remark is saved as it was typed is only tested.
- A checker's mark on a real leaf of their unsigned check is never refused. It puts one flaw on or takes it off, and keeps the leaf's note. The leaf's other flaws stay as they're saved, even if the screen was out of date, except that Missing hides them. Any press that takes Missing off brings them back, and until then no mark, note, remark or examining changes them. A mark or a note changes no other leaf, and examining or remarking changes none.
- Sending a book out or amending its loan never sets a due date that has passed in the server's time zone. A loan is overdue exactly when the book is out, with no return check begun, and its due date is before today.

**These hold for the functions in share/** that the screens call:
- In a gathering as it was folded, the first leaf pairs with the last, and so on inward, and each is its partner's partner. Plates, inserts, cancels and stubs never change that. A single leaf, an insert and a plate have no partner.
- A leaf of a folded sheet is endangered exactly when it's still attached and its partner is missing or loose, so never if its partner is a stub. An insert or a plate is endangered exactly when it's still attached and its leaf is missing or loose. A single leaf and a plate at the end never are.
- Every plate, insert and uncut leaf that's saved with a book is one that a check can mark. If one wasn't missing, and is lost or gains a flaw, a comparison lists it as worse.
- A stub is never listed as missing, or in a comparison.
- The lists of missing, loose, stained, endangered and newly endangered leaves have every such leaf and no other, each once and in the book's order. So does a comparison, of the leaves whose marks or note differ. That this order puts plates and inserts where the cataloger meant is only tested.
- A leaf is called worse, and counted so, exactly when it has a new flaw and wasn't missing. It's better exactly when it has been found, or has lost a flaw and gained none. "Note changed" means that its marks are the same.
- Putting Missing on a leaf and taking it off again leaves its marks and note as they were.

The proofs take it on trust that Stet's store and its other libraries work as they say.

## What's only tested
- Everything on the screens: the drawings, tables and totals, which two checks get compared, and that the review before signing shows all that it was sent.
- That a new check never has a discarded one's id, and that changing the borrower stops an old screen from signing.
- That the other calls are accepted when they should be, and the words of refusals. src/stages.tests has each kind of person try each step of a check or a loan, at each stage of a book's life.
- Reading and writing formulas and plates, and numbering the plates. share/whole_book.tests compares generated books with a plain model of the rules.
- That a correction is accepted and saved as it was typed, and that the book's page, an open bench and the review before signing then give it.
- Where each book is, which includes whether it's out.
- That the screens take today's date from the server's time zone, in three zones and over a change of the clocks.
- Accounts: signing in, invitations, and who may make someone a cataloger.
- That a leaver's invitations are deleted. Every save also checks that the recorded sender of each open one is still a cataloger.
- That visitors and disabled accounts see nothing, and that an assistant can't learn an email address. The compiler also checks that one function alone can read a borrower, and that takes a signed-in user.
- That a screen only loads the leaf notes of the checks that it shows.
- Other screens that are out of date, people acting at once, lost replies, crashes, the largest book, with and without 500 plates and the most inserts, correcting all 500 captions at once, an atlas on a phone, and 81 checks with the longest note on each of 1,472 leaves.

That last test is too slow for `stet test`. After `stet build`, run it with `(cd "$(mktemp -d)" && PORT=8099 PROGRAM="$OLDPWD/tmp/main" "$OLDPWD/slow/long_history.py" && rm -r data)`.

## Three limits
- **A checked book's lines are matched to its plates in the book's order.** So exchanging two lines for one place, such as two that are `at end`, only exchanges their captions. Each plate's number, marks and note stay where they were, so this is no way to reorder plates.
- **Names that only look alike count as different.** "Ann" with an invisible space or a Cyrillic А is another name, so a cataloger who takes it and keeps it passes for Ann everywhere but under People, which gives the addresses.
- **An upgrade ends no invitations.** If one was sent before senders were recorded, by a cataloger who has since left, it works for up to a week, unless another cataloger is disabled or demoted first. Look over People after upgrading, and delete any such invitation.

## Finding your way
- share/ has the bookbinding: gatherings, formulas, plates, a leaf's condition and comparisons.
- src/ is the server. state.stet has the data and its rules, and access.stet says who may do what.
- site/src/ is the page. folds.stet draws the gatherings, and bench.stet is where a book is checked.

The page uses Stet's look, data_table, dialog, tabs, tooltips, shortcuts, avatar and icons. It leaves out diff_view, which compares text and not leaves; sortable, since the formula gives the gatherings' order; tree_view and zoomable, since the drawings show the nesting and wrap to fit; and combobox, since a borrower is free text. Each result shows in place, so there are no toasts.

## Putting it online
Stet's pages are experimental, and `stet doc KNOWN.pages` lists their known bugs.

**Anyone who is signed in can fill the disk.** Nothing limits the number of checks or notes, signed checks can't be removed, and each edit saves its whole check again. Once a book has a signed check, each save that corrects a caption also keeps a copy of its gatherings and plates. The server holds them all in memory too. slow/long_history.py writes about 7 GB in a minute or so.

For a hosting service, run `stet release --verify --target x86_64-linux-gnu` and then `stet deploy docker`, which adds a Dockerfile and out/backup. Ship everything in out/, and give it these settings. `stet doc DEPLOY BACKUPS` has the rest.
- HOST=0.0.0.0 serves other machines, and PORT is 8080 by default. HOSTS lists the names that people call it by, separated by commas, such as notes.example.com or a router's nas.lan or nas.fritz.box. The server refuses any other, apart from an address or a local name such as localhost.
- STET_BEHIND_PROXY=https says that a proxy in front of it handles TLS. With no proxy, as on a local network, set it to `none`. Passwords and cookies then travel unencrypted.
- DATA is the folder that it saves in, which has to be on a disk that lasts. After the first start, set DATA_THERE=1, so that it won't start empty if that disk is missing. Back it up with `out/backup --from FOLDER --to NEW_FOLDER`, and never with cp.
- ADMIN_EMAIL and ADMIN_PASSWORD add a cataloger. Use an address that's yours, since its mail can reset the password. If no cataloger can sign in, a new address adds another. Any cataloger can demote or disable the others, which deletes the invitations that those sent and nobody has accepted.
- TZ is the shop's time zone, such as Europe/London, which decides when a loan is overdue.
- SMTP is the mail relay's HOST:PORT, and SMTP_LOGIN is user:password@HOST if it needs a login. MAIL_FROM is the sender's address, and SITE_URL is where a mail's links lead.
