# App Scope Estimator

A terminal questionnaire for an agency's first meeting with a client. It prices an app's features with shared groundwork counted once, and shows what adding or dropping each one would really do to the total. It compares optional features with the budget, writes a proposal with its discount, tax, payments and conditions, and later prices changes against the signed version.

    stet build                                  # writes tmp/main
    tmp/main acme                               # tries it with the sample rates
    tmp/main bakery --rates sample-rates.json   # or with a rate book

The folder holds one client's `estimate.json`, which is saved as you go, with `proposal.txt`, `change-1.txt` and so on. Name it again to carry on. When `w` replaces a document with different text, it keeps the old one as `proposal.old-1.txt`, `proposal.old-2.txt` and so on.

A second copy of the program can't open a folder that's open, unless the folder has been replaced meanwhile. So if `estimate.json` isn't what this copy last read or saved, even through a hand edit, this copy says so, and neither saves nor writes a document. When you quit, it prints its unsaved estimate and exits with 1. That protection has limits:
- It only looks when it has something to save or write, and it never merges the two estimates.
- Copies on one machine take turns to save. But a change by an editor, a sync tool or another machine in the instant of a save can still be lost, and nothing stops those from overwriting the folder themselves.
- A missing `estimate.json` is saved afresh.

## Keys
Up and Down move, 1 to 5 or Left and Right change the screen, `c` names the client, `b` sets the budget and `q` quits.

`u` takes back your last change to the estimate, and says what it was. Press it again for the one before, up to 100 steps, as far back as the latest signing or the start of this sitting. It passes over completed work and billed payments, which stay. It touches no document, and there's no redo.

| Screen | What it shows | Keys |
|-|-|-|
| 1 Form | Each choice's added cost or saving, and the work behind it | Space ticks. `+`, `-` or Enter counts screens. `l` adds a language. `o` makes a feature optional. Tab moves to the work, to scroll it |
| 2 Options | Every combination of the optional features, against the budget | Enter uses one |
| 3 Paperwork | The proposal, or once that's signed, the next change order | `w` writes it. `s` records that the client has signed, unless the file says something else. `d` discards unsigned changes |
| 4 Progress | The signed work | Space marks it completed |
| 5 Terms | The work, discount, tax and total, and the payments. During a change, the new amounts are beside the signed ones | Enter edits a percentage or a stage's share, `a` adds a stage and `x` removes one, until the proposal is signed. After that, Space marks a payment billed |

The total is the work, less the discount, plus tax on what's left. Every cost, saving and budget comparison uses it, and pieces of work keep their list prices. The stages' shares have to come to 100 before anything is written or signed. A change leaves billed payments alone, and divides the rest among the unbilled stages. If it can't, the rest is a payment called Balance, which is owed to the client if it's negative.

Billing a payment or completing work can alter a change order that you've sent. If its file could be signed now, and couldn't after a yes, the question names it. You'd have to write and send it again.

Options doesn't warn that no platform is ticked, and its selection keeps its row when a new budget reorders the combinations. `w` and `s` don't mention a book that's on offer.

If Options has no room for a row's change or its gap to the budget, it leaves that figure out. At 80 columns the letters, the total and whether it's within the budget always fit, with a currency sign of up to 20 columns.

## The rate book
Copy sample-rates.json and edit it. Here is a small one:

```json
{
  "agency": "North Studio",
  "currency": "£",
  "hourly_rates": {"Developer": 90},
  "platforms": [{"name": "iOS"}, {"name": "Android"}],
  "screens": [{"name": "Forms", "needs": ["form"]}],
  "features": [{"name": "Chat", "needs": ["chat"]}, {"name": "Sign-in", "needs": ["accounts"]}],
  "work": [
    {"id": "accounts", "name": "User accounts", "role": "Developer", "hours": 30},
    {"id": "chat", "name": "Chat", "role": "Developer", "hours": 20, "per": ["platform"], "needs": ["accounts"]},
    {"id": "form", "name": "Build forms", "role": "Developer", "hours": 2.5, "per_screen": "Forms"}
  ],
  "terms": ["Invoices are due in 30 days."]
}
```

- `platforms`, `languages`, `screens` and `features` are the choices on the form. Each `needs` work, by its id, and work may need other work. Keep the ids when you revise a book. A signed estimate refuses one that drops an id and gives that work's name, in any capitals, to a new id. But work with a new id and a new name is new work, and is charged as such. So is work with a new id and an old name, if the book still has the old id, so the same job could then be charged twice.
- Keep the names of the choices too. A signed estimate refuses a book that counts work that it already has for each screen of a kind that it lacks, as renaming a kind does. A renamed platform or language is a new one in a signed estimate, so its work is charged afresh, even if it was completed under the old name.
- A kind of screen that a signed estimate gains is charged for its per-screen work in the new book. That work may be charged where the new book wouldn't charge it, such as with no language ticked if the book only needs it as groundwork of new work per language. The estimate's old kinds of screen gain no new work, such as translation, even if it gains languages.
- A book is refused if two of its languages differ only in case. A folder that was saved with such a book still opens, so long as `--rates` doesn't name it.
- Work is done once, unless it's `per` platform, language or both, or `per_screen` of one kind. A book with work per platform has to list a platform.
- `every_app_needs` lists the work that's always done, and `other_language_needs` the work for a language that's typed in. A typed name is one language even with a comma, so type Dutch and Italian separately.
- `terms` has the paragraphs that the proposal prints above the signature. Put conditions there, since a document that's edited by hand can't be signed. A signed estimate keeps the terms that it had.

## What's proved
These hold for any rate book that's accepted, and any answers. "The book" is the estimate's own copy.
- **Shared work is charged once.** Each piece of work is priced once, at its hours times its rate, or once for each screen if it's per screen. Work is told apart by its id, so one job under two ids can be charged twice. If a new book drops an id, a signed estimate never gains that work again under the same name.
- **Work goes when nothing needs it, and only then.** A piece is charged if it's completed. Otherwise it's charged just when its platform and language are ticked, and every app or a remaining choice needs it, directly or as groundwork. Work per screen goes by the count of the kind that its `per_screen` names, whichever choice needs it. src/rate_book_rules.stet has the exact rule.
- **The total is the work, less the discount, plus tax,** with each of those two rounded half up, once. It's never negative, and with neither it's just the work.
- **Prices are true.** Ticking or unticking a choice, or counting one screen more or fewer, moves the total by exactly the cost or saving that was worked out for it, and changes no other answer. Asking for less never costs more.
- **Completed work is never credited back.** The total never falls below the price of the completed work, with its discount and tax. Answering, signing, discarding changes, adding a language and taking a new rate book never undo or reprice it, and never alter a signed version. A new rate book also keeps each answer whose choice is still there, and ticks nothing but its own spelling of a language that was ticked.
- **A new kind of screen brings its work.** If a signed estimate takes a book, it has all the work that the book counts for each screen of a kind that the estimate lacked, with the same hours and role. That it's then charged wherever the new book would charge it is only tested.
- **A book lists each language once.** No book that's accepted from a file has two that differ only in case. An estimate that was saved earlier may.
- **Every combination is listed,** and is called within the budget exactly when its total is. Using one ticks just its optional features, gives that total, and leaves the other answers alone.
- **The documents add up.** The latest signed answers always come to the signed total. A proposal's work, discount and tax add up to its price. A change order's charges, credits, discount and tax add up to the new total less the signed one.
- **The payments add up.** If the stages' shares come to 100, the next document's payments add up to the total, and none of its unbilled stages is negative. If there are stages and they don't, nothing is signed. Signing keeps just those payments, and they always add up to the signed total. How much each stage gets is only tested.
- **A billed payment never changes or disappears,** in the signed payments or in the next document's. Billing one moves no amount and marks no other.
- **Signing fixes the terms.** After it, nothing changes the percentages or the stages, and a new rate book doesn't change the conditions. A draft takes a new book's conditions, and keeps its percentages and stages.
- **What's signed is what was sent.** If signing finds the document's file, it succeeds only when that's the document for the answers being signed, with some date in its letterhead. It writes the document only if it found none, and what it writes then is only tested.
- **Nobody signs for no app.** If the book lists platforms, no proposal or change order is signed without one. That `w` asks for one too is only tested.
- **No document is lost.** A document's file is read before it's written, and if it has other text, it's only replaced after a copy has been made. That copy replaces no other file. That it has the old text is only tested.
- **Signing counts only once it's saved,** first the document and then the estimate. A document is only written after the estimate has been saved, and under a name that none of its signed versions has.
- **`u` puts back the latest step.** Each step keeps a record of the estimate from before it, and `u` restores the latest record. If there's no step since the latest signing, it changes nothing. It's only tested that every action makes a step, that the record has all that you'd entered, and that a rate book that's taken back is offered again.
- **`u` leaves what's final alone.** It never alters a signed version, a signed payment or completed work. In a signed estimate it reprices no work and leaves the terms alone. Part of that is checked on every call, as the last section says.
- **Reopening loses nothing.** If a saved estimate opens, it has the same answers, terms, signed versions, payments and completed work. Writing it as JSON and reading that back are only tested.

The proofs don't cover:
- The keys, the printed text, the JSON or the paths that files are saved to.
- That a good rate book or file is accepted, or that a total can't overflow.
- That an estimate takes all it should from a new book. A choice that a signed estimate gains can cost less than the new book says, since the work that the estimate already had keeps its hours and groundwork, so check its price.
- Anything else changing or replacing the folder while it's open. That's only tested.

## What's only tested
- That each key does what it should, that the screens show the right figures, and the order of the combinations. The rules are also tested under random keys, with new rate books along the way.
- The figures printed in proposals and change orders. For generated rate books, answers, terms, completed work and billed payments, each is read back and compared with a plain model.
- Each stage's amount, when there's a Balance, and that the lines beside a choice add up to its cost or saving.
- That a book's terms are printed in full within 80 columns, and that a bad percentage, share or stage is refused.
- That a folder from before estimates had terms opens at the same prices, and that its proposal can be signed as it was sent.
- That a document which matches can be signed, whatever its date, and that a refusal changes no file.
- That a copy has the old text and the lowest free number, and that the text is on the disk through any crash, power cut or failed write.
- That good rate books and files are accepted, that an estimate's JSON reads back the same, and that the largest book's total fits, with the most tax.
- That a book with a misspelled id, or with per-platform work and no platform, is refused.
- That a budget is refused if a comma is out of place.
- That a typed language is ticked, and is charged once however it's capitalized.
- That each action is one step for `u`, that 100 are kept in order, that the notice names the right one, and that the result reopens the same. Random keys are compared with a plain model that keeps whole estimates. That `u` does nothing in a question, and that the keys fit at 80 by 24, are tested too.
- That the form's selection stays on its choice as rows come and go.
- That a new book is offered only if it has changed, that the question shows a budget that changes currency, and that a signed estimate gains its choices and their work while its own cost the same.
- That a question names a change order's file just when a yes would stop it from being signed.
- That the rows of Options and the header have only whole figures at 80 columns, however wide the amounts.
- That the screens keep up with a book of 120 features and 40 languages.
- That a change is saved in time, and what's on the disk after a crash, a power cut or a failed write during a save or a signing.
- That a second copy is kept out, and that if one gets in, neither erases what the other has saved. That's tried with random keys, hand edits and disk faults, and with both saving at once.

## What's checked as it runs
Rate books, saved estimates and typed numbers are checked as they're read. That estimate.json is still this copy's own is checked at every save, signing and writing of a document. An estimate is refused if its rates and percentages don't give the latest signed total, if its payments don't add up to that or don't fit its stages, or if more work is completed than was signed for. Earlier versions' totals aren't checked again, and a hand edit that keeps to those rules is taken as it is, even one that unmarks a billed payment. That only signed work is marked completed, and only a signed payment billed, is checked on every call. When `u` takes back a step in a signed estimate, it checks that the terms are the same, and that the earlier rate book has the completed work and the same prices.
