# App Scope Estimator

A terminal questionnaire for an agency's first meeting with a client. It prices an app's features with shared groundwork counted once, and shows what adding or dropping each one would really do to the total. It compares optional features with the budget, writes a proposal, and later prices changes against the signed version.

    stet build                                  # writes tmp/main
    tmp/main acme                               # tries it with the sample rates
    tmp/main bakery --rates sample-rates.json   # or with a rate book

The folder holds one client's `estimate.json`, which is saved as you go, with `proposal.txt`, `change-1.txt` and so on. Name it again to carry on.

## Keys
Up and Down move, 1 to 4 or Left and Right change the screen, `c` names the client, `b` sets the budget and `q` quits.

| Screen | What it shows | Keys |
|-|-|-|
| 1 Form | Each choice's added cost or saving, and the work behind it | Space ticks. `+`, `-` or Enter counts screens. `l` adds a language. `o` makes a feature optional. Tab moves to the work, to scroll it |
| 2 Options | Every combination of the optional features, against the budget | Enter uses one |
| 3 Paperwork | The proposal, or once that's signed, the next change order | `w` writes it. `s` records that the client has signed. `d` discards unsigned changes |
| 4 Progress | The signed work | Space marks it completed |

## The rate book
Copy sample-rates.json and edit it. Here is a small one:

```json
{
  "agency": "North Studio",
  "currency": "£",
  "hourly_rates": {"Developer": 90},
  "platforms": [{"name": "iOS"}, {"name": "Android"}],
  "screens": [{"name": "Forms", "needs": ["form"]}],
  "features": [{"name": "Chat", "needs": ["chat"]}, {"name": "Sign-in", "needs": ["accounts"]}],
  "work": [
    {"id": "accounts", "name": "User accounts", "role": "Developer", "hours": 30},
    {"id": "chat", "name": "Chat", "role": "Developer", "hours": 20, "per": ["platform"], "needs": ["accounts"]},
    {"id": "form", "name": "Build forms", "role": "Developer", "hours": 2.5, "per_screen": "Forms"}
  ]
}
```

- `platforms`, `languages`, `screens` and `features` are the choices on the form. Each `needs` work, by its id, and work may need other work.
- Work is done once, unless it's `per` platform, language or both, or `per_screen` of one kind.
- `every_app_needs` lists the work that's always done, and `other_language_needs` the work for a language that's typed in.

## What's proved
These hold for any list of priced work:
- A piece of work that isn't per screen is charged at most once. While one choice needs a piece, adding or dropping another feature doesn't change its charge. Once nothing needs it, only what's completed is charged.
- Making a choice moves the total by exactly the cost or saving that was worked out for it, and asking for less never costs more.
- No answers bring the total below the value of the completed work. Answering, signing and discarding changes never undo or reprice that work.
- A combination is called within the budget exactly when its total is. Using it gives that total, and leaves the other answers alone.
- The latest signed answers always come to the signed total, even in a file that was edited. The charges and credits for a change add up to the difference between the two totals.

## What's only tested
- Turning a rate book into that list of work, which is also compared with a plain model.
- That every combination is listed, and that the screens and documents print the right figures.
- That saving, loading, adding a language and taking a new rate book keep the signed versions and the completed work. Saving is also tested with crashes, power cuts and a second copy of the program.

Rate books, saved estimates and typed numbers are checked as they're read. That only signed work is marked completed is checked on every call.
