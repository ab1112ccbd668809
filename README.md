# Leaf by Leaf

A rare bookseller's condition register. A cataloger enters a book's gatherings as a collation formula, such as `π2 A-R8 S4`. Assistants check the copy before it goes to a fair or a customer and again when it's back, marking leaves as missing, loose or stained, and sign what they found. The app draws the folds, flags each leaf whose partner has come away, and lists what changed between any two signed checks. NOTES.md has the rules, and the questions that the brief leaves open.

    ADMIN_EMAIL=you@example.com ADMIN_PASSWORD=… stet run    # then open http://127.0.0.1:8080
    stet prove && stet test --scripts                        # needs Node 22.15, Chromium and Python 3

Those two settings add the first cataloger. Sign in, and under People give your own name and invite the others. `stet run` prints the invitations instead of mailing them. An empty register offers three sample books, for practice.

## What's proved
No call to the server can break these rules (src/state.stet):
- A signed check is never changed or removed, and nor is the borrower that it names.
- Only a cataloger enters, edits or removes a book, or records a sale.
- A book that has a check keeps its gatherings, and stays in the register.
- Only whoever began a check can mark or sign it, and only they or a cataloger can discard it.
- A check only begins once the one before it is signed, and is only signed with every gathering marked as examined.
- Every loan has an outgoing check, and the check after that can't begin another loan.

These hold for the functions in share/ that the screens call:
- In a gathering, the first leaf pairs with the last, and so on inward. Every leaf is its partner's partner.
- A leaf is endangered exactly when it's still attached and its partner is missing or loose.
- A comparison includes every leaf whose marks or note differ, and no other. A new flaw on a leaf that wasn't missing always counts as worse, and nothing counts as worse without a new flaw.

## What's only tested
- Everything on the screens: the drawings, lists and totals, and which two checks get compared.
- That people can do what they're allowed to, that a mark is saved as it was made, and the words of each refusal.
- Reading and writing formulas, due dates, and where each book is.
- That visitors and disabled accounts see nothing. The compiler also checks that one function alone can read a borrower, and that takes a signed-in user.
- Screens that are out of date, people acting at once, lost replies, crashes, and the largest book.

Three rules are checked on every save, and aren't proved: stock numbers are unique, a check only marks leaves that the book has, and only a cataloger changes a name.

## Finding your way
- share/ has the bookbinding: gatherings, formulas, a leaf's condition and comparisons.
- src/ is the server. state.stet has the data and its rules, and access.stet says who may do what.
- site/src/ is the page. folds.stet draws the gatherings, and bench.stet is where a book is checked.

The page uses Stet's look, data_table, dialog, tabs, tooltips, shortcuts, avatar and icons. It leaves out diff_view, which compares text and not leaves; sortable, since the formula gives the gatherings' order; tree_view and zoomable, since the drawings show the nesting and wrap to fit; and combobox, since a borrower is free text. Each result shows in place, so there are no toasts.

## Putting it online
Stet's pages are experimental, and `stet doc KNOWN.pages` lists their known bugs.

For a hosting service, run `stet release --verify --target x86_64-linux-gnu` and then `stet deploy docker`, which adds a Dockerfile and out/backup. Ship everything in out/, and give it these settings. `stet doc DEPLOY BACKUPS` has the rest.
- HOST=0.0.0.0 serves other machines, and PORT is 8080 by default. HOSTS lists the names that people call it by, separated by commas, such as notes.example.com or a router's nas.lan or nas.fritz.box. The server refuses any other, apart from an address or a local name such as localhost.
- STET_BEHIND_PROXY=https says that a proxy in front of it handles TLS. With no proxy, as on a local network, set it to `none`. Passwords and cookies then travel unencrypted.
- DATA is the folder that it saves in, which has to be on a disk that lasts. After the first start, set DATA_THERE=1, so that it won't start empty if that disk is missing. Back it up with `out/backup --from FOLDER --to NEW_FOLDER`, and never with cp.
- ADMIN_EMAIL and ADMIN_PASSWORD add a cataloger. Use an address that's yours, since its mail can reset the password. If no cataloger can sign in, a new address adds another. Any cataloger can demote or disable the others.
- TZ is the shop's time zone, such as Europe/London, which decides when a loan is overdue.
- SMTP is the mail relay's HOST:PORT, and SMTP_LOGIN is user:password@HOST if it needs a login. MAIL_FROM is the sender's address, and SITE_URL is where a mail's links lead.
