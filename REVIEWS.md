# Reviews

## 2027-01-08, of commit 851a81e

I drove the built program in a terminal, at 80 by 24 and with the sample rates unless it says otherwise. I tried:
- `u` around signing, billing, typed languages and rate books, and keys that arrive together with a question.
- Revised books on drafts and signed estimates, broken books, odd text in names and terms, and odd budgets.
- Signals and a closed terminal just after a key, a cut or hand-edited estimate, links, a second copy and a replaced folder.
- The largest total through four signings, and 120 features with 40 languages all ticked.
- 120 sittings of random keys in 40 folders, with 51 signings. None panicked, failed to reopen or altered a signed version.

I found no bug in `u`.

### Bugs, worst first

**1. If a new book renames a kind of screen, those screens are free in a signed estimate.**
- Input: name the client, tick iOS, count 4 Simple screens and sign, at $12,880.00. Copy sample-rates.json, and replace every `"Simple screens"` with `"Basic screens"`, keeping the ids as README.md advises. Reopen with that book, and press `r` and `y`. Count 10 Basic screens, write the change order and sign it.
- Right answer: the change is +$5,950.00, since such a screen costs $595.00 in both books, and a new estimate with the new book charges that. It would also be fair to refuse the book, or not to add the row. README.md says that a signed estimate gains a new book's "choices and their work".
- What it did: the form has both rows, and Basic screens says "next $0.00". change-1.txt says "Basic screens  from 0 to 10" and "This change  $0.00", and is signed with no warning. They're also free if no Simple screens were signed for.

**2. If the folder is replaced while it's open, a second copy gets in, and the first then erases its signing.**
- Input: open `acme`, name the client, tick iOS and leave it open. Run `mv acme old; cp -r old acme`, as restoring a folder would. Open `acme` in another terminal, tick Analytics, sign at $11,500.00 and quit. In the first copy, set a budget and quit.
- Right answer: the signing survives. Either the second copy is kept out, or the first says that it can't save. NOTES.md says that only one copy can have a folder open, and rules 6 and 7 say that the signed price and what was entered are kept. It excuses saving over a hand edit, but not over another copy's work.
- What it did: neither copy warned. The folder reopens as "Not signed" at $10,500.00, without Analytics, while proposal.txt says $11,500.00. No copy of the signed estimate is kept.

**3. With long amounts, Options hides which features a combination has.**
- Input: the sample book in rupiah, with the currency `"Rp "` and every rate times 15,000. Tick iOS and Android, make the last eight features optional, set a budget of 1,000,000,000 and press `2`.
- Right answer: each row shows all of its features, since comparing them is what the screen is for.
- What it did: at 80 columns, G and H are cut from every row. The rows at Rp 840,900,000.00 and Rp 544,500,000.00 both read `A · C · E · …`. The totals weren't cut, and a wider terminal would avoid it.

**4. A book that lists a language in two spellings charges for it twice.**
- Input: add `{"name": "french", "needs": ["glossary", "proofread"]}` to the sample's languages. Tick iOS, French and french.
- Right answer: $12,930.00, or the book is refused. NOTES.md says that languages whose names differ only in case are one language.
- What it did: $13,610.00, and the proposal charges Glossary and Language check for each. Both rows can be seen, so it's easy to catch.

### For the owner to decide
README.md or NOTES.md allows each of these, but each could hurt.
- **Should a language that a signed estimate gains bring its translation work?** Sign iOS and 20 Simple screens with the sample book less its languages and their work. Then take the whole sample. Spanish adds $2,430.00, and in a new estimate it adds $3,030.00. Translating the screens is left out with no warning, because what the estimate already had "needs no more than before".
- **Should `r` list the work that a signed estimate gains?** Sign iOS and Chat. Take a book whose new feature needs 10 Server hours and "Server and database" under a new id. The feature costs $7,830.00 and not $1,350.00, so the server is charged twice. That happens if the work has a new name too, or if the book still has the old id.
- **Should `r` say when a ticked language has left the book?** A draft with iOS and Arabic takes a book without Arabic. Arabic stays ticked, priced as a typed language, and loses its $3,000.00 of right-to-left layout. The question gives only the two totals.
- **Should a wrong `y` be final?** Nothing takes back a signing, a completion or a billing. `u` straight after billing takes back the step before it, which for me removed the budget. The notice does say so. This is NOTES.md's open question.
- **Should hand edits to estimate.json be noticed?** Unmarking a billed payment is accepted, and so is changing an earlier version's total to $1.00, which Paperwork then shows. An edit that's made while the program is open is saved over, with no copy.
- **Is a second line of keys acceptable?** On a screen count while a book is on offer, "r rates" breaks across two lines. It can still be read, but the ticket asks that the keys fit.

## 2027-01-08, second review, of commit b214670

The code hasn't changed since the review above, so I looked where it didn't, and its findings aren't repeated. I drove the built program, at 80 by 24 and with the sample rates unless it says otherwise. I tried:
- Pasting, arrows and a click during a question, shrinking the terminal to one cell, Ctrl-Z just after a key, and saving while a key repeats or a box is open.
- Time zones, odd numbers in boxes and books, an empty book, long names, and scrolling to the end of a long proposal.
- One client's folder inside another's, a folder that's moved away and back, a limit on file size, and a folder or a pipe in a document's place.
- Billing after a change order was sent, and books that rename a platform or a feature, or list a language that was typed.
- Books with four phases of work for each kind of screen. With 60 features, 12 kinds open in a second. 20 kinds take 6 seconds, and over a second for a tick.
- 360 sittings of random keys in 60 folders, with the book revised at random between them, and 155 signings. None panicked or altered a signed version. After each, the total on reopening and the signed total matched a separate model of the estimate's own book.

I found one small bug, and no new wrong total or lost data.

### Bug

**With a budget and a longer currency sign, the header cuts off the amount of a change.**
- Input: the sample book with the currency `"CHF "`. Name the client, tick iOS and Chat, set a budget of 60,000 and sign. Tick Android.
- Right answer: the header shows "change +CHF 11,830.00". It's the form's only figure for the whole change, and these are ordinary amounts.
- What it did: `Signed CHF 35,570.00, change +CHF 1…  Budget CHF 60,000.00, CHF 12,600.00 left`. The total wasn't cut, and Paperwork has the figure.

### For the owner to decide
README.md or NOTES.md allows each of these, or says nothing, but each could hurt.
- **Should a typed language be allowed a comma?** Tick iOS, press `l` and type `Dutch, Italian`. That's one language, for $12,930.00, where the two typed separately come to $13,610.00. The proposal's scope reads "Extra languages  Dutch, Italian", just as it would for two, and it's signed with no warning.
- **Should a signed estimate keep the typed price of a language that it never signed for?** Tick iOS, type Hebrew, untick it and sign. Reopen with a book that lists Hebrew with the same needs as Arabic. The book isn't offered, and Hebrew adds $2,430.00, without right-to-left layout. If Hebrew had never been typed, the book would be offered and it would add $5,430.00.
- **Should a renamed platform be a new one in a signed estimate?** Sign iOS and Chat, and complete all the work. Take a book that only renames iOS to iPhone, and the form has both. Moving the tick to iPhone gives a change order for +$11,830.00, all of it work that's completed. The document lists it under both names, but `r` doesn't say which choices it adds.
- **Should billing warn that a change order is out?** Sign iOS and Chat with stages of 30, 30 and 40. Tick Analytics and write the change order, whose payments are $10,971.00, $10,971.00 and $14,628.00. Bill the first stage. The order that was sent can now never be recorded as signed, since billing is final. The client has to sign another, with $10,671.00, $11,099.57 and $14,799.43.
- **Should Options say when no platform is ticked?** With none, make Chat and Search optional and set a budget of 25,000. Chat alone is within the budget, at $23,740.00, which leaves out building it. With iOS it's $35,570.00. The form warns of this, and Options doesn't.
- **Should `w` and `s` mention a book that's still on offer?** Tick iOS with the sample rates, and reopen with the agency's own book, at twice the rates. The notice goes at the first key, leaving only "r rates" among the keys. The proposal is then written and signed at $10,500.00, from Sample Agency, and every later change is at those rates. `r` still says that it adds new choices, though there are none.
- **Should `r` name the optional marks that a draft loses?** Make Chat optional without ticking it, and take a book that renames it Messaging. The question gives only the two totals, and the mark is gone. A ticked feature would have been named.
