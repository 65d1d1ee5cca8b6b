# App Scope Estimator

This is a terminal questionnaire for an agency's first meeting with a client. You tick the features that the client wants, and it prices them from your rate book, counting the groundwork that they share only once. Beside each choice, it shows what adding or dropping it would really do to the total. It also compares optional features with the budget, writes the proposal, and later prices changes against the signed version.

    stet build                           # writes tmp/main
    tmp/main trial                       # tries it with the sample rates
    tmp/main FOLDER --rates BOOK.json    # uses your own

Each client has a folder, which is made if it's missing. The estimate is saved there as you go, so name the folder again to carry on.

## A worked example
Save this rate book as `north.json`. Chat and Sign-in both need User accounts, which takes 30 hours at £90, or £2,700.

```json
{
  "agency": "North Studio",
  "currency": "£",
  "hourly_rates": {"Developer": 90},
  "platforms": [{"name": "iOS"}, {"name": "Android"}],
  "screens": [{"name": "Forms", "needs": ["form"]}],
  "features": [{"name": "Chat", "needs": ["chat"]}, {"name": "Sign-in", "needs": ["accounts"]}],
  "work": [
    {"id": "accounts", "name": "User accounts", "role": "Developer", "hours": 30},
    {"id": "chat", "name": "Chat", "role": "Developer", "hours": 20, "per": ["platform"], "needs": ["accounts"]},
    {"id": "form", "name": "Build forms", "role": "Developer", "hours": 2.5, "per_screen": "Forms"}
  ],
  "terms": ["Invoices are due in 30 days."]
}
```

Run `tmp/main acme --rates north.json`, with no `acme` folder yet, and press these keys.

| To do this | Press | The screen then shows |
|-|-|-|
| Name the client | `c` `Acme` `Enter` | `North Studio for Acme` |
| Tick iOS and Android | `Space` `Down` `Space` | `Chat add +£6,300.00` and `Sign-in add +£2,700.00` |
| Count three forms | `Down` `Enter` `3` `Enter` | `Total £675.00` |
| Tick Chat, which pays for User accounts | `Down` `Space` | `Total £6,975.00` and `Sign-in add £0.00` |
| Tick Sign-in, which shares them | `Down` `Space` | `Total £6,975.00` and `Chat drop -£3,600.00` |
| Write the proposal | `3` `w` | `Price: £6,975.00` and `Wrote proposal.txt` |
| Record that the client has signed | `s` `y` | `Signed £6,975.00` |
| Drop Chat, when the client changes their mind | `1` `Up` `Space` | `change -£3,600.00`, `Total £3,375.00` and `Sign-in drop -£2,700.00` |
| Write the change order | `3` `w` | `Wrote change-1.txt` |

Press `q` to quit. Chat cost £6,300 to add, but `acme/change-1.txt` credits only £3,600, and says that Sign-in still needs User accounts.

## Using it
Up and Down move the selection, and 1 to 5 or Left and Right change the screen. On any screen, `c` names the client, `b` sets the budget and `q` quits.

| Screen | What it shows | Keys |
|-|-|-|
| 1 Form | Each choice's added cost or saving, and the work behind it | Space ticks. `+`, `-` or Enter counts screens. `l` adds a language. `o` makes a feature optional. Tab moves to the work, to scroll it |
| 2 Options | Every combination of the optional features, against the budget | Enter uses one |
| 3 Paperwork | The proposal, or once that's signed, the next change order | `w` writes it. `s` records that the client has signed, unless the file says something else. `d` discards unsigned changes |
| 4 Progress | The signed work | Space marks it completed |
| 5 Terms | The work, discount, tax and total, and the payments. During a change, the new amounts are beside the signed ones | Enter edits a percentage or a stage's share, `a` adds a stage and `x` removes one, until the proposal is signed. After that, Space marks a payment billed |

**Totals and payments.** The total is the work, less the discount, plus tax on what's left. Every cost, saving and budget comparison uses it, and pieces of work keep their list prices. If there are stages, their shares have to come to 100 before anything is written or signed. A change leaves billed payments alone, and divides the rest among the unbilled stages. If it can't, the rest is a payment called Balance, which is owed to the client if it's negative.

**Documents.** The folder holds `estimate.json`, with `proposal.txt`, `change-1.txt` and so on. When `w` replaces a document with different text, it keeps the old one as `proposal.old-1.txt`, `proposal.old-2.txt` and so on. Billing a payment or completing work can alter a change order that you've sent. If its file could be signed now, and couldn't after a yes, the question names it and says that you'd have to write and send it again.

**Taking something back.** `u` takes back your last change to the estimate, and says what it was. Press it again for the one before, up to 100 steps, as far back as the latest signing or the start of this sitting. It passes over completed work and billed payments, which stay. It touches no document, and there's no redo.

## Writing your first rate book
Copy sample-rates.json or the book above, and edit it.
- `platforms`, `languages`, `screens` and `features` are the choices on the form. Each `needs` work, by its id, and work may need other work. A book is refused if two of its languages differ only in case.
- Work is done once, unless it's `per` platform, language or both, or `per_screen` of one kind. A book with work per platform has to list a platform.
- `every_app_needs` lists the work that's always done, and `other_language_needs` the work for a language that's typed in.
- `terms` has the paragraphs that the proposal prints above the signature. Put conditions there, since a document that's edited by hand can't be signed.

## Revising a rate book
An estimate keeps its own copy of the book that it began with. If `--rates` later names a different one, `r` offers it. A draft takes all of the new book. A signed estimate takes only its new choices, work and roles, and keeps the rates, hours and terms that it had.

Once a client has signed, take care over these:
- **Keep the currency.** A signed estimate refuses a book in another.
- **Keep the ids of the work.** A signed estimate refuses a book that drops an id and gives that work's name, in any capitals, to a new id. But work with a new id and a new name is new work, and is charged as such. So is work with a new id and an old name, if the book still has the old id, so the same job could then be charged twice.
- **Keep the names of the choices.** A signed estimate refuses a book that counts work that it already has for each screen of a kind that it lacks, as renaming a kind does. A renamed platform or language is a new one, so its work is charged afresh, even if it was completed under the old name.
- **Check the price of each choice that's gained.** It can cost less than the new book says, since the work that the estimate already had keeps its hours and groundwork. Its old kinds of screen gain no new work, such as translation, even if it gains languages.

## Limits
- Options doesn't warn that no platform is ticked, though its prices then leave out building the app.
- The selection in Options keeps its row when a new budget reorders the combinations, so look before you press Enter.
- If Options has no room for a row's change or its gap to the budget, it leaves that figure out. At 80 columns the letters, the total and whether it's within the budget always fit, with a currency sign of up to 20 columns.
- `w` and `s` don't mention a book that's on offer. Press `r` before you sign if you want its rates.
- A kind of screen that a signed estimate gains is charged for its per-screen work in the new book, and may be charged where that book wouldn't charge it. For example, if the book only needs that work as groundwork of new work per language, the estimate charges it even with no language ticked.
- A typed name is one language even with a comma, so type Dutch and Italian separately.
- A folder whose own book lists a language in two spellings opens at the same prices, but only if `--rates` doesn't name that book.

### Running two copies
A second copy of the program can't open a folder that's open, unless the folder has been replaced meanwhile. So if `estimate.json` isn't what this copy last read or saved, even through a hand edit, this copy says so, and neither saves nor writes a document. When you quit, it prints its unsaved estimate and exits with 1. That protection has limits:
- It only looks when it has something to save or write, and it never merges the two estimates.
- Copies on one machine take turns to save. But a change by an editor, a sync tool or another machine in the instant of a save can still be lost, and nothing stops those from overwriting the folder themselves.
- A missing `estimate.json` is saved afresh.

## What's proved
These hold for any rate book that's accepted, and any answers. "The book" is the estimate's own copy.
- **Shared work is charged once.** Each piece of work is priced once, at its hours times its rate, or once for each screen if it's per screen. Work is told apart by its id, so one job under two ids can be charged twice. If a new book drops an id, a signed estimate never gains that work again under the same name.
- **Work goes when nothing needs it, and only then.** A piece is charged if it's completed. Otherwise it's charged just when its platform and language are ticked, and every app or a remaining choice needs it, directly or as groundwork. Work per screen goes by the count of the kind that its `per_screen` names, whichever choice needs it. src/rate_book_rules.stet has the exact rule.
- **The total is the work, less the discount, plus tax,** with each of those two rounded half up, once. It's never negative, and with neither it's just the work.
- **Prices are true.** Ticking or unticking a choice, or counting one screen more or fewer, moves the total by exactly the cost or saving that was worked out for it, and changes no other answer. Asking for less never costs more.
- **Completed work is never credited back.** The total never falls below the price of the completed work, with its discount and tax. Answering, signing, discarding changes, adding a language and taking a new rate book never undo or reprice it, and never alter a signed version. A new rate book also keeps each answer whose choice is still there, and ticks nothing but its own spelling of a language that was ticked.
- **A new kind of screen brings its work.** If a signed estimate takes a book, it has all the work that the book counts for each screen of a kind that the estimate lacked, with the same hours and role, and still needing all the groundwork that the book lists for it. That it's then charged wherever the new book would charge it is only tested.
- **A book lists each language once.** No book that's accepted from a file has two that differ only in case. An estimate that was saved earlier may.
- **Every combination is listed,** and is called within the budget exactly when its total is. Using one ticks just its optional features, gives that total, and leaves the other answers alone.
- **The documents add up.** The latest signed answers always come to the signed total. A proposal's work, discount and tax add up to its price. A change order's charges, credits, discount and tax add up to the new total less the signed one.
- **The payments add up.** If the stages' shares come to 100, the next document's payments add up to the total, and none of its unbilled stages is negative. If there are stages and they don't, nothing is signed. Signing keeps just those payments, and they always add up to the signed total. How much each stage gets is only tested.
- **A billed payment never changes or disappears,** in the signed payments or in the next document's. Billing one moves no amount and marks no other.
- **Signing fixes the terms.** After it, nothing changes the percentages or the stages, and a new rate book doesn't change the conditions. A draft takes a new book's conditions, and keeps its percentages and stages.
- **What's signed is what was sent.** If signing finds the document's file, it succeeds only when that's the document for the answers being signed, with some date in its letterhead. It writes the document only if it found none, and what it writes then is only tested.
- **Nobody signs for no app.** If the book lists platforms, no proposal or change order is signed without one. That `w` asks for one too is only tested.
- **No document is lost.** A document's file is read before it's written, and if it has other text, it's only replaced after a copy has been made. That copy replaces no other file. That it has the old text is only tested.
- **Signing counts only once it's saved,** first the document and then the estimate. A document is only written after the estimate has been saved, and under a name that none of its signed versions has.
- **`u` puts back the latest step.** Each step keeps a record of the estimate from before it, and `u` restores the latest record. If there's no step since the latest signing, it changes nothing. It's only tested that every action makes a step, that the record has all that you'd entered, and that a rate book that's taken back is offered again.
- **`u` leaves what's final alone.** It never alters a signed version, a signed payment or completed work. In a signed estimate it reprices no work and leaves the terms alone. Part of that is checked on every call, as the last section says.
- **Reopening loses nothing.** If a saved estimate opens, it has the same answers, terms, signed versions, payments and completed work. Writing it as JSON and reading that back are only tested.

The proofs don't cover the keys, the printed text, the JSON, the paths that files are saved to, or anything else changing the folder while it's open. Nor do they show that a good rate book or file is accepted, that a total can't overflow, or that an estimate takes all that it should from a new book.

## What's only tested
**Keys and screens.** Tests check what each key does, the figures on the screens and the order of the combinations, and they try the rules under random keys, with new rate books along the way. They check that the form's selection stays on its choice as rows come and go. They also check that the keys fit at 80 by 24, that Options and the header have only whole figures there, and that the screens keep up with a book of 120 features and 40 languages.

**What you type.** Tests check that a bad percentage, share or stage is refused, as is a budget with a comma out of place. They check that a typed language is ticked, and is charged once however it's capitalized.

**Documents and payments.** For generated books, answers, terms, completed work and billed payments, each printed figure is read back and compared with a plain model. That includes each stage's amount and any Balance. Other tests check that the lines beside a choice add up to its cost or saving, and that a book's terms are printed in full within 80 columns.

**Signing.** Tests check that a document which matches can be signed whatever its date, and that a refusal changes no file. They check that a question names a change order's file just when a yes would stop it from being signed.

**Rate books.** Tests check that good books are accepted, that one with a misspelled id or with per-platform work and no platform is refused, and that the largest book's total fits with the most tax. They check that a new book is offered only if it has changed, that the question shows a budget that changes currency, and that a signed estimate gains the new choices and their work while its own cost the same.

**Taking something back.** Random keys are compared with a plain model that keeps whole estimates. Tests check that each action is one step, that 100 are kept in order, that the notice names the right one, that the result reopens the same, and that `u` does nothing in a question.

**Saving.** Tests check that a change is saved in time and reads back the same, and that a folder from before estimates had terms opens at the same prices and can be signed. They look at the disk after a crash, a power cut or a failed write during a save or a signing. They check that a document's copy has the old text and the lowest free number, and that the text survives those faults.

**Two copies.** Tests check that a second copy is kept out, and that if one gets in, neither erases what the other has saved. That's tried with random keys, hand edits and disk faults, and with both saving at once.

## What's checked as it runs
Rate books, saved estimates and typed numbers are checked as they're read. That estimate.json is still this copy's own is checked at every save, signing and writing of a document.

An estimate is refused if its rates and percentages don't give the latest signed total, if its payments don't add up to that or don't fit its stages, or if more work is completed than was signed for. Earlier versions' totals aren't checked again, and a hand edit that keeps to those rules is taken as it is, even one that unmarks a billed payment.

That only signed work is marked completed, and only a signed payment billed, is checked on every call. When `u` takes back a step in a signed estimate, it checks that the terms are the same, and that the earlier rate book has the completed work and the same prices.
