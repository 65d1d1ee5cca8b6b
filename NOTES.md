# Notes

## Rules that must always hold
1. Shared work is charged once, however many features need it.
2. Work leaves the price when no remaining choice needs it, and only then.
3. The cost or saving shown beside a choice is exactly what the total does when I make that choice.
4. Work that's completed is never credited back.
5. A combination shown as within the budget really is, and picking it gives the total that was shown.
6. The signed price doesn't move. A change costs the new total less the signed one, and its lines add up to that.
7. What I entered in the meeting isn't lost or overwritten.
8. What's recorded as signed is what the document in the folder says at that moment.
9. Writing or signing never loses the text of a document in the folder, even if it fails partway.
10. Where stages are set and come to 100, the payments add up to the total exactly.
11. A billed payment never changes or disappears.
12. Taking back one step loses nothing else that I entered.
13. After `u`, reopening the folder shows the same estimate as the screen did.
14. One copy of the program never erases what another has saved.
15. A kind of screen that a signed estimate gains is charged for its own per-screen work in the new book.

## Other rules
These are the ones that neither SPEC.md nor README.md gives.

### Prices
- A unit of work's price is rounded half up to the cent. Sums of shared and completed work are at list prices. A list that explains a total, cost, saving or change has Discount and Tax lines, unless their percentage is 0, and then also gives the sum of its work.
- The app's first language is in the base price, so those on the form are extra ones.
- Work for one platform or language never pays for another's. A platform or a language that needs such work needs only its own piece.
- Per-language or per-screen work calls for its groundwork only while there's such a language or screen. Per-platform work does even with no platform ticked.
- A piece of work, or one screen of it, is either completed or not, and the program asks before it records that. Until then, dropping it credits it in full. Completed work that was dropped is free to add back.

### Entries and screens
- A screen count is at most 9,999. A budget, or one of each piece of work in a rate book, is at most a trillion. If a budget is typed with commas, one to three digits come before the first, and three after each.
- A percentage is from 0 to 100, typed as digits with up to two decimals. It or a share may end in %.
- The form's selection follows a language that a new book respells. If its choice has gone, it keeps its place in the list.
- Up to eight features are optional at once. Combinations within the budget come first, by most features and then lowest price, and the rest follow by price.
- If the rows in view in Options are too wide, Change goes first. If the gap to the budget doesn't fit even then, it becomes "within" or "over".
- If the header has no room for the budget beside the signed price and the change, the budget has a row of its own.

### Payments
- There are up to eight stages, each with a name that isn't blank and a whole share from 1 to 100. Names may repeat. Until the shares come to 100, no stage has an amount. With no stages there are no payments, and never a Balance.
- Each stage gets its share of the total, rounded down to the cent, and the last gets what's left. In a change, the new total less everything billed is divided in that way among the unbilled stages. If that's negative, or every stage is billed, they get nothing, and unless it's zero it's the Balance.
- A payment is billed at its amount in the latest signed document, even during a change and even if that's $0.00, and the program asks first.
- A Balance can be billed once it's signed, and until it's billed each change works it out afresh. A change order says that a negative one is owed to the client, unless it's billed.

### Documents
- A document needs a client's name before it's written or signed. A change with no platform can still be discarded, and an estimate that was signed without one still opens.
- A book's terms aren't printed in change orders. In the proposal, blank paragraphs are left out, and a word that's too wide is split.
- A document's file is compared when the producer answers yes to signing, and its date has to be a real one in the form 2026-12-01. If it matches, it's left byte for byte, and the version is dated the day of signing.
- A document that's replaced is kept even if only its date differs. The notice names the copy, which stays even if the write then fails. If it can't be kept, the notice says why.

### New rate books
- A book isn't offered if it only lacks languages that could have been typed in. If one is refused, the notice says why, and `r` says so again.
- A draft loses the choices that have gone, apart from ticked languages, which are priced as typed ones. It takes the book's spelling and price for a language. Its budget keeps its number in another currency, and the question shows it before and after. The question also says if the terms change.
- A signed estimate keeps its own spelling and price for a language, and prices the work that it gains at the signed rates, unless the role is new. What it already had needs no more than before, apart from the work for each screen of a new kind, which is needed by whatever leads to it in the new book.
- The refusals for a changed id and for a kind that the estimate lacks cover all the work in its own book, signed for or not, and go by its own names for that work. The notice names the first such work, with both ids or with the kind. For a kind, that's the first in the new book.

### Taking back and saving
- A step for `u` is one action that changed the estimate: a tick, a count, a typed language, an optional mark, using a combination, discarding changes, taking a rate book, the budget, the client's name, a percentage, or adding, editing or removing a stage. Even in a signed estimate, a typed language that's taken back leaves the form unless it was listed before, and a book is offered again. `u` stays on the same screen, and in a box it's just a letter.
- A change is saved within a fifth of a second, and at exit. If saving fails, as when a single byte of estimate.json has been changed elsewhere, the screen says so and it's tried again, so it goes on once the file is put back. If it fails at exit for any reason, the estimate is printed and the exit code is 1.
- An estimate that can't be read is refused, and never saved over.
