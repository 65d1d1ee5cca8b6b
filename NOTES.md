# Notes

## Rules that must always hold
1. Shared work is charged once, however many features need it.
2. Work leaves the price when no remaining choice needs it, and only then.
3. The cost or saving shown beside a choice is exactly what the total does when I make that choice.
4. Work that's completed is never credited back.
5. A combination shown as within the budget really is, and picking it gives the total that was shown.
6. The signed price doesn't move. A change costs the new total less the signed one, and its lines add up to that.
7. What I entered in the meeting isn't lost or overwritten.
8. What's recorded as signed is what the document in the folder says at that moment.
9. Writing or signing never loses the text of a document in the folder, even if it fails partway.
10. Where stages are set and come to 100, the payments add up to the total exactly.
11. A billed payment never changes or disappears.
12. Taking back one step loses nothing else that I entered.
13. After `u`, reopening the folder shows the same estimate as the screen did.
14. One copy of the program never erases what another has saved.
15. A kind of screen that a signed estimate gains is charged for its own per-screen work in the new book.

## Other rules
- The app's first language is in the base price. The languages on the form are extra ones.
- Languages whose names differ only in case are one language, so a rate book that lists both is refused, even with a folder that was saved with it. That folder opens without the book, at the same prices. A draft takes a new book's spelling and price for it, and a signed estimate keeps its own.
- A unit of work costs its hours times its role's rate, rounded half up to the cent.
- The discount is its percentage of the work, and tax is its percentage of the work less the discount. Each is rounded half up to the cent, once for the whole estimate. Every total, cost, saving and budget comparison includes both.
- Pieces of work keep their list prices, and so do the sums of shared and completed work. A list that explains a total, cost, saving or change has Discount and Tax lines, unless their percentage is 0, and then also gives the sum of its work.
- A percentage is from 0 to 100, typed as digits with up to two decimals. It or a share may end in %.
- There are up to eight payment stages, each with a name that isn't blank and a whole share from 1 to 100. Names may repeat. Until the shares come to 100, no stage has an amount, and nothing is written or signed. With no stages there are no payments, and never a Balance.
- Each stage gets its share of the total, rounded down to the cent, and the last gets what's left. In a change, the new total less everything billed is divided in that way among the unbilled stages. If that's negative, or every stage is billed, they get nothing, and unless it's zero it's a payment called Balance.
- A payment is billed at its amount in the latest signed document, even during a change, and the program asks first. That moves no other signed amount. A payment of $0.00 can be billed too, and then stays at $0.00. A Balance can be billed once it's signed, and until it's billed each change works it out afresh. A change order says that a negative one is owed to the client, unless it's billed.
- Signing the proposal fixes the percentages and the stages. Taking a rate book leaves them alone.
- A book's terms are printed in the proposal, and not in change orders. They're wrapped to 80 columns, blank paragraphs are left out, and a word that's too wide is split. A draft takes a new book's terms, and the question says if they change. A signed estimate keeps its own.
- Work for one platform or language never pays for another's. A platform or a language that needs such work needs only its own piece.
- Per-language or per-screen work calls for its groundwork only while there's such a language or screen. Per-platform work does even with no platform ticked.
- A screen count is at most 9,999. A budget, or one of each piece of work in a rate book, is at most a trillion.
- If a budget is typed with commas, one to three digits come before the first, and three after each.
- The form's selection stays on its choice when a language is added, a rate book is taken or either is taken back, even if the book respells that language. If the choice has gone, the selection keeps its place in the list.
- Up to eight features are optional at once. Combinations within the budget come first, by most features and then lowest price, and the rest follow by price.
- At 80 columns, each row of Options has all its letters, its whole total and whether it's within the budget. If the rows in view have no room for the rest, Change is left out, and if the gap to the budget doesn't fit even then, it becomes "within" or "over".
- If the header has no room for the budget beside the signed price and the change, the budget has a row of its own.
- A proposal or a change order needs a client's name and, if the book has any, a platform, before it's written or signed. A change without one can still be discarded, and an estimate that was signed without one still opens.
- If the next document's file exists and, its letterhead date aside, isn't what `w` would write, signing is refused, and nothing is signed or written. The file is compared when the producer answers yes, and its date has to be a real one in the form 2026-12-01. If it matches, it's left byte for byte, and the version is dated the day of signing. If there's no file, signing writes it. So terms that are added by hand can't be signed.
- The document and the estimate are both on the disk before the screen says "Signed", and signing fails if they can't be. No document is written while the estimate can't be saved, or under the name of one that the estimate says is signed.
- Before a document's file is replaced by different text, even if only the date differs, the old one is kept beside it as proposal.old-1.txt or change-2.old-1.txt, with the lowest free number. The notice names the copy, which stays even if the write then fails. If it can't be kept, nothing is replaced and the notice says why.
- The signed rates price every change, however much later it comes. Work that a newer rate book adds is priced at them too, unless its role is new.
- A piece of work, or one screen of it, is either completed or not. Until it's marked, dropping it credits it in full.
- Completed work can't be un-completed, so the program asks before it records any.
- If the next change order's file could be signed now, and couldn't once a payment is billed or work is completed, the question names the file and says that it would have to be written and sent again. A file that already doesn't match the form isn't mentioned.
- Only work that has been signed for can be marked completed. A file with more completed than any version was signed for is refused. Completed work that was dropped is free to add back.
- An estimate keeps the rate book that it began with. If `--rates` names a different one, `r` offers it, unless it only lacks languages that could have been typed in. A draft takes all of it, and loses the choices that have gone, apart from ticked languages, which are priced as typed ones. A signed estimate takes only new choices, work and roles, and only in the same currency. What it already had needs no more than before, apart from the work for each screen of a new kind. That's needed by whatever leads to it in the new book.
- When a draft takes a book in another currency, its budget keeps its number, and the question shows the budget before and after.
- A signed estimate refuses a book that drops the id of any work in the estimate's own book, signed for or not, and gives that work's name, in any capitals, to an id that the estimate lacks. It goes by the name that the estimate has, and the notice names the first such work and both ids. A book that keeps the id may give its name to a new one. Drafts are unaffected.
- A signed estimate refuses a book in which work that it has, by id, is counted per screen of a kind that it lacks. The notice names the first such work in the new book, by the estimate's name for it, and that kind. Drafts are unaffected.
- If a book is refused when the folder opens, the notice says why, and `r` shows it again.
- `u` takes back the latest step, up to 100 of them, and a notice names it. A step is one action that changed the estimate: a tick, a count, a typed language, an optional mark, using a combination, discarding changes, taking a rate book, the budget, the client's name, a percentage, or adding, editing or removing a stage. Steps are forgotten at exit, and there's no redo.
- `u` never takes back a signing, completed work or a billed payment. It can't reach a step from before the latest signing, and it passes over the other two.
- A typed language that's taken back leaves the form, unless it was listed before. A rate book that's taken back is offered again. Both hold for a signed estimate too.
- `u` touches no document and stays on the same screen. It's a letter in a box, and does nothing during a question.
- A change is saved within a fifth of a second, and at exit. If saving fails, the screen says so and it's tried again. If it fails at exit, the estimate is printed and the exit code is 1.
- Only one copy of the program can have a folder open, unless the folder is replaced meanwhile. An estimate that can't be read is refused and left as it is.
- If estimate.json isn't, byte for byte, what this copy last read or saved, it isn't saved over and no document is written. That counts as a failed save, so saving goes on if the file is put back.
- Hand edits to estimate.json between sittings are checked only as far as README.md says.
