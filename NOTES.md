# Notes

## Open questions
None.

## Rules that always hold
Who may see and do what:
- A visitor sees nothing of the register, and can't join without an invitation.
- Everyone who is signed in sees every book, check and loan. They can all check a book, send it out and check it back in.
- Only a cataloger can enter, edit or remove a book, correct a caption, or record a sale.
- Catalogers look after the accounts, and nobody else can change another person's. A shop can have several.
- Once a cataloger is disabled or demoted, no invitation of theirs lets anyone in.
- Only a cataloger can change the name that someone signs with.
- No account is given a name that another has, even an invited or a disabled one.

Books:
- In a gathering, the first leaf pairs with the last, the second with the next to last, and so on. Plates, inserts, cancels and stubs never change which leaves pair.
- Once a book has a check, even an unsigned one, nobody can add, remove or move a plate, alter anything in its formula, or remove the book. If its only check is discarded, it's unchecked again.
- A plate keeps its number, its marks and its note when its caption is corrected.
- After a check is signed, nobody can correct a mistake in the formula, or in which plates there are and where. The cataloger enters the book again, and the old record stays.
- No two books have the same stock number, and no two gatherings in a book have the same signature.

Checks:
- A signed check can't be changed or removed by anyone.
- A signature always shows whose account made it, by that account's present name, and what was signed never changes. That includes the captions.
- Only the person who began a check can mark it or sign it. They or a cataloger can discard it until then.
- No check arrives already signed, even in an empty register.
- Nothing that's done in a discarded check carries over to the one that replaces it.
- A book has one check under way at most.
- Putting Missing on and taking it off again leaves a leaf as it was.
- A check only marks leaves, inserts and plates that the book has. A stub is never marked, noted or reported as missing.
- A plate, insert or single leaf that goes out, and is lost or gains a flaw, is always listed as worse.
- A check can't be signed until every gathering has been examined.
- A mark that the bench has shown is either saved, or named to the checker as lost.
- Nobody signs marks or captions that they haven't been shown.
- What a screen loads doesn't grow with the leaf notes of checks that it doesn't show.

Loans:
- A book is out from when its outgoing check is signed until its return check begins, and is back once that's signed. No other check comes between the two.
- Once a book has gone out, nobody can change whom it went to, or remove the loan.
- A loan never changes once the book is back.
- A sale is only recorded while the book is out, and a sold book can't be checked again until the sale is undone.

## Other rules
- A leaf can be both loose and stained. A missing leaf is shown, counted, compared and signed as missing alone. If two presses contradict each other, the one that arrives last stands.
- When Missing comes off, the leaf gets back the marks that it had just before Missing went on in this check, on any device. If Loose or Stained takes Missing off, it has that flaw as well. A late press that takes Loose or Stained off a missing leaf does nothing.
- A leaf that was missing when the check began has no marks to get back. Nor has one that was marked missing by a release that didn't keep them.
- In an outage, the bench goes on showing its marks and examined gatherings, and keeps trying to save them, in order, for as long as the page is open. That page can't sign until they're saved.
- A mark is lost if the server refuses it or has no room for it, or if the page is closed first. That goes for taking one off too. Any later press that's still waiting is lost with it, if it's on the same leaf or would pass its gathering. A gathering that was already examined stays so.
- The check's page and the review name each lost mark, as in "A2 missing" or "A3 no longer stained", until it's made again or dismissed. They do so in the browser that it was made in, even if the check has been signed since. A lost mark doesn't stop a signing, and goes with its check if that's discarded.
- A leaf is endangered if it's still attached, and its partner is missing or loose. A stain endangers nothing. A single leaf and a stub's partner are never endangered.
- A plate or an insert is endangered if it's still attached, and its leaf is missing or loose. Its own loss endangers nothing. A plate at the end has no leaf, so it's never endangered.
- A plate or an insert has its own row on the bench, and is examined with its gathering. It's marked, noted, carried over, totalled and compared as a leaf is. The keys reach it, and skip stubs.
- The bench, the tables of findings and changes, and the review before signing give a plate's caption, and label a cancel. The drawings and their key tell stubs, cancels, inserts and plates apart by shape.
- Once a box has been typed in, a click or tap outside leaves it open. Until then, that closes it. Cancel and Escape close it and save nothing.
- A new check starts with the marks and leaf notes of the last one, with no gathering examined and no remarks.
- A comparison lists each leaf whose marks or note differ. A leaf is worse if it has a flaw that it didn't have, unless it was missing and has been found. Any other change to its marks makes it better.
- Nothing limits how many checks a book has, or how many of its leaves have notes. Its history lists every check, with what changed.
- A word that's too long for its place is broken across lines. So a comparison, a signed check's page and the review keep every column and every character, on A4 and on a screen, with no sideways scrolling.
- Only signed checks are compared, always from the earlier to the later.
- A book's title and other details can be corrected at any time. A signed check keeps the title, the stock number and the signer's name as they were. Its own page and a comparison both give the old title and stock number, if either has changed.
- Any number of captions can be corrected in one save, with the other details, wherever the book is. The book's page, the bench and the review before signing then give the new ones. A check that's under way keeps its marks, notes and examined gatherings, and a loan goes on as it was.
- On a checked book, a save that would add, remove or move a plate is refused whole, with a message that only captions can be corrected. Changing a line's leaf, or its "before", "after" or "at end", is a move. A line that no book would accept, such as a 501st or one that names a stub, is refused by its number instead.
- If a check begins while the edit form is open, the formula goes back to the saved one. If it had been changed, and not just written another way, the form warns that the change can't be saved, and quotes it. If the check is then discarded, the form says that the change can be made again. What's typed under Plates stays, since it may have corrections in it.
- A signed check's page and a comparison give each caption as it was signed, and name up to six of the plates whose captions have been corrected since, and count the rest. If two checks were signed with different captions, a row of their comparison gives both. A corrected caption isn't a change to a leaf.
- The review before signing lists each plate whose caption has been corrected since the check began, with its present caption, even if the plate is sound or the caption was changed back. A check that was begun by a release that didn't keep track lists every plate as one that may have been corrected, unless its book has never had a correction.
- If a caption is corrected while the review before signing is open, the next press of Sign is stopped, and the checker can press again. So is the next press of Discard on a check's open page.
- A signed check doesn't keep the book's description, which can be rewritten with no trace.
- A signer whose account has another name now, even if only its case differs, is shown and printed as "Ann (now Cy)".
- Accounts that already share a name keep working, and can be saved or invited again under it. One that gives it up can't take it back.
- Disabling or demoting a cataloger deletes the unaccepted invitations that they sent, and restoring them doesn't bring those back. Accepted accounts stay. An invitation that was sent twice belongs to whoever sent it last.
- An invitation from before senders were recorded ends when any cataloger is disabled or demoted, even one who has only been invited.
- A cataloger who is added at start-up is named Cataloger, or else the first of Cataloger 2, Cataloger 3 and so on that's free.
- Stock numbers and people's names are compared without regard to case or the spaces around them. Two that only look alike are different. Gatherings' signatures are compared exactly, so a and A are different gatherings.
- A signature has up to 12 characters: any digits, and then Latin letters, small Greek letters or the marks * † ‡ § ¶ & ( ) [ ].
- Gatherings that are only numbered, as in 1–12⁸, are refused, since leaf 1 of gathering 11 would read as 111. Add a mark, as in 1*⁸ 2*⁸.
- In a formula, a size's digits are all plain or all raised, so *2⁴ is refused. A raised digit before a letter counts as a plain one, so ²A is 2A.
- A book has 1 to 500 gatherings. Each is a single leaf with no partner, as in π1, or has an even number of leaves, up to 64. Another odd size is refused, with a suggestion such as S4(-S4).
- A gathering or a range may be followed, with or without a space, by changes to its leaves, as in A-R8 (-A1, ±D3, F4+2). -A1 leaves a stub, which isn't counted as a leaf. ±D3 or +-D3 is a cancel, which behaves as D3 would. F4+2 adds the inserts F4+1 and F4+2, which count as leaves. A leaf can have 1 to 9.
- A change is refused, by name, if its leaf is outside that gathering or range, if a leaf is cut or cancelled twice or both, if a leaf has two sets of inserts, if inserts follow a stub, or if a gathering would be all stubs.
- A signature can have brackets, so a bracket after a space only begins changes if a change follows it. A8 (a)4 is two gatherings. A change has no spaces in it, and its leaf's number isn't raised.
- A changed gathering is written on its own, with its changes in leaf order. A single leaf's 1 isn't raised.
- A formula can be typed in up to 10,000 characters. If it's longer once it's written out, the entry can still be saved with that formula as it stands, but an altered one has to fit.
- A book has up to 500 plates, one to a line: "before π1: Portrait", "after C4: Map of Kent" or "at end: Table of tides". A caption has 1 to 100 characters. Blank lines and extra spaces around a line's parts are skipped. Any other line is refused, by its number, even one that begins "After". So is one whose leaf is a stub, an insert or not in the book.
- A plate lies next to its leaf, ahead of any inserts, and those at the end close the last gathering. Plates in one place keep their typed order. They're named Plate 1, Plate 2 and so on in the book's order, which is how the form lists them once they're saved.
- The register's Leaves column leaves out plates. A check's totals and comparisons count a plate as a leaf, as in "1 leaf worse".
- A due date can't be set in the past. Anyone can move it until the book is back. A loan is overdue from the day after, in the server's time zone, but not while the book is being checked back in.
- Discarding an outgoing check cancels its loan.
- A book that's sold while it's out is no longer due back. To check it in after all, a cataloger first undoes the sale.
- The sample books can only be loaded into an empty register. They come with no checks and no loans. A register that has the older samples, which came with signed checks, keeps them as they are.
- A range such as A-Z follows the printers' alphabet of 23 letters, with no J, U or W. It has U in place of V only if it begins or ends at U.
