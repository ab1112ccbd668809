# Notes

## Open questions
None.

## Rules that always hold
People:
- A visitor sees nothing of the register, and can't join without an invitation.
- Everyone who is signed in sees every book, check and loan. They can all check a book, send it out and check it back in.
- Only a cataloger can enter, edit or remove a book, correct a caption, or record a sale.
- Catalogers look after the accounts, and nobody else can change another person's. A shop can have several. Once one is disabled or demoted, no invitation of theirs lets anyone in.
- A signature always shows whose account made it, by that account's present name. Only a cataloger can change a name, and no account is given one that another has, even an invited or a disabled one.

Books:
- In a gathering, the first leaf pairs with the last, the second with the next to last, and so on. Plates, inserts, cancels and stubs never change which leaves pair.
- Once a book has a check, even an unsigned one, nobody can alter its formula, add, remove or move a plate, or remove the book. A plate keeps its number, its marks and its note when its caption is corrected. If the book's only check is discarded, it's unchecked again.
- No two books have the same stock number, and no two gatherings in a book have the same signature.

Checks:
- A signed check can't be changed or removed by anyone. That includes its captions.
- Only the person who began a check can mark it or sign it. They or a cataloger can discard it until then, and nothing that was done in it carries over to the one that replaces it.
- A book has one check under way at most. No check arrives already signed, even in an empty register.
- A check only marks leaves, inserts and plates that the book has. A stub is never marked, noted or reported as missing.
- Putting Missing on and taking it off again leaves a leaf as it was.
- A mark that the bench has shown is either saved, or named to the checker as lost.
- A check can't be signed until every gathering has been examined, and nobody signs marks or captions that they haven't been shown.
- A plate, insert or single leaf that goes out, and is lost or gains a flaw, is always listed as worse.
- What a screen loads doesn't grow with the leaf notes of checks that it doesn't show.

Loans:
- A book is out from when its outgoing check is signed until its return check begins, and is back once that's signed. No other check comes between the two.
- Once a book has gone out, nobody can change whom it went to, or remove the loan. Once it's back, the loan never changes.
- A sale is only recorded while the book is out, and a sold book can't be checked again until the sale is undone.

## Other rules
Formulas:
- A book has 1 to 500 gatherings. Each is a single leaf, as in π1, or has an even number of leaves, up to 64. Another odd size is refused, with a suggestion such as S4(-S4).
- A signature has up to 12 characters: any digits, and then Latin letters, small Greek letters or the marks * † ‡ § ¶ & ( ) [ ]. So gatherings that are only numbered, as in 1–12⁸, need a mark, as in 1*⁸ 2*⁸. Signatures are compared exactly, so a and A differ.
- A range such as A-Z follows the printers' alphabet of 23 letters, with no J, U or W. It has U in place of V only if it begins or ends at U.
- A size's digits are all plain or all raised, so *2⁴ is refused. A raised digit before a letter counts as a plain one, so ²A is 2A.
- Changes to leaves follow their gathering or range in brackets, with or without a space. A bracket after a space only begins changes if a change follows it, so A8 (a)4 is two gatherings. A change has no spaces in it, its leaf's number isn't raised, and ± can be typed as +-. A leaf can have 1 to 9 inserts.
- A change is refused, by name, if its leaf is outside that gathering or range, if a leaf is cut or cancelled twice or both, if a leaf has two sets of inserts, if inserts follow a stub, or if a gathering would be all stubs.
- A changed gathering is written on its own, with its changes in leaf order. A single leaf's 1 isn't raised.
- A formula can be typed in up to 10,000 characters. If it's longer once it's written out, the entry can still be saved with that formula as it stands, but an altered one has to fit.

Plates and entries:
- A book has up to 500 plates, one to a line: "before π1: Portrait", "after C4: Map of Kent" or "at end: Table of tides". A caption has 1 to 100 characters. Blank lines and extra spaces around a line's parts are skipped. Any other line is refused, by its number, even one that begins "After". So is one whose leaf is a stub, an insert or not in the book.
- A plate lies next to its leaf, ahead of any inserts, and those at the end close the last gathering. Plates in one place keep their typed order. They're named Plate 1, Plate 2 and so on in the book's order, which is how the form lists them once they're saved.
- The register's Leaves column counts inserts, but not stubs or plates. A check treats an insert or a plate as a leaf: it has its own row, is examined with its gathering, and counts in totals such as "1 leaf worse". The bench's keys reach it, and skip stubs.
- The bench, the review and the tables of findings and changes give a plate's caption, and label a cancel. The drawings and their key tell stubs, cancels, inserts and plates apart by shape.
- A book's details can be corrected at any time. If its title or stock number has changed, a signed check's page and a comparison give the old ones. Its description can be rewritten with no trace.
- On a checked book, a save that would add, remove or move a plate is refused whole, with a message that only captions can be corrected. Changing a line's leaf, or its "before", "after" or "at end", is a move. A line that no book would accept is refused by its number instead. To mend such a mistake after a signing, or one in the formula, the cataloger enters the book again, and the old record stays.
- If a check begins while the edit form is open, the formula goes back to the saved one, and what's typed under Plates stays. If the formula had been changed, and not just written another way, the form warns that the change can't be saved, and quotes it. If the check is then discarded, it says that the change can be made again.
- **Captions.** Any number can be corrected in one save, wherever the book is, and that's no change to a leaf. The review lists each plate that was corrected since its check began, even if it's sound or was changed back. For a check from a release that didn't keep track, it lists every plate, unless the book was never corrected. A correction stops the next press of Sign or Discard on a page that was already open. A signed check's page and a comparison give the captions as signed, name up to six plates that were corrected since, and count the rest. A comparison's row gives both captions if they differ.
- The sample books can only be loaded into an empty register, and come with no checks or loans.

Checks:
- **Missing.** A leaf can be both loose and stained, but a missing one is shown, counted, compared and signed as missing alone. The marks that it had come back on any device, and if Loose or Stained takes Missing off, it has that flaw as well. It has none to get back if it was missing when the check began, or was marked by a release that didn't keep them. Of two presses that contradict each other, the last to arrive stands, except that taking Loose or Stained off a missing leaf does nothing.
- **Lost marks.** In an outage, the bench goes on showing its presses and trying to save them, in order, and can't sign until it has. A mark, or its removal, is lost if the server refuses it or has no room, or if the page is closed first. A later press that's still waiting is lost with it, if it's on the same leaf or would pass its gathering, but a gathering that was already examined stays so. The check's page and the review name each lost mark, as in "A3 no longer stained", until it's made again or dismissed, or its check is discarded. It doesn't stop a signing, and is still named afterwards.
- Only signed checks are compared, always from the earlier to the later. A book's history lists every check, with what changed.

Loans:
- Anyone can move a due date until the book is back. A book that's sold is no longer due back.
- Discarding an outgoing check cancels its loan.

People:
- **Names.** A signer whose account has another name now, even if only its case differs, is shown and printed as "Ann (now Cy)". Accounts that already share a name can be saved or invited again under it, but one that gives it up can't take it back. A cataloger who is added at start-up is named Cataloger, or else the first of Cataloger 2, Cataloger 3 and so on that's free.
- An invitation belongs to whoever sent it last. Restoring a cataloger doesn't bring back the ones that ended when they were disabled or demoted. One from before senders were recorded ends when any cataloger is, even one who has only been invited.

Screens:
- Once a box has been typed in, a click or tap outside leaves it open. Cancel and Escape close it and save nothing.
- A word that's too long for its place is broken across lines, so that a comparison, a signed check's page and the review lose nothing on A4 or on a screen.
