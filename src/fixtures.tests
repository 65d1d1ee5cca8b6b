// The rate book, the estimates and the small helpers that many tests share.
import json
import time { Date }
import ./answers { Answers }
import ./estimate { Estimate }
import ./payments { Stage }
import ./rate_book { RateBook }
import ./terms { Terms }

// Work costs $10 an hour.
pub const book_json = `
  {
    "agency": "Test Agency", "currency": "$", "hourly_rates": {"Developer": 10},
    "every_app_needs": ["setup"],
    "platforms": [{"name": "iOS", "needs": ["store"]}, {"name": "Web"}],
    "languages": [{"name": "French", "needs": ["translate"]}], "other_language_needs": ["translate"],
    "screens": [{"name": "Forms", "needs": ["form"]}],
    "features": [
      {"name": "Chat", "needs": ["chat"]},
      {"name": "Shop", "needs": ["shop", "accounts"]},
      {"name": "Map", "needs": ["map"]}
    ],
    "work": [
      {"id": "setup", "name": "Setup", "role": "Developer", "hours": 100},
      {"id": "store", "name": "Store release", "role": "Developer", "hours": 10, "per": ["platform"]},
      {"id": "translate", "name": "Translation", "role": "Developer", "hours": 7, "per": ["language"]},
      {"id": "form", "name": "Build forms", "role": "Developer", "hours": 2, "per": ["platform"],
        "per_screen": "Forms"},
      {"id": "server", "name": "Server", "role": "Developer", "hours": 300},
      {"id": "accounts", "name": "Accounts", "role": "Developer", "hours": 200, "needs": ["server"]},
      {"id": "chat", "name": "Chat screens", "role": "Developer", "hours": 40, "per": ["platform"],
        "needs": ["accounts"]},
      {"id": "shop", "name": "Checkout", "role": "Developer", "hours": 80, "needs": ["server"]},
      {"id": "map", "name": "Map view", "role": "Developer", "hours": 25}
    ]
  }
  `

// The book's choices, for generated tests.
pub table Pick | choice: Str {
  ios          | "iOS"
  web          | "Web"
  french       | "French"
  forms        | "Forms"
  chat         | "Chat"
  shop         | "Shop"
  map          | "Map"
}

pub fn book() -> RateBook { edited_book("Test Agency", "Test Agency") }

// Returns the book with a piece of its JSON replaced.
pub fn edited_book(from: Str, to: Str) -> RateBook {
  if not book_json.contains(from) { panic("the book doesn't contain {from}") }
  json.try_decode<RateBook>(book_json.replace(from, to)) else panic("that isn't a rate book")
}

pub fn ticked(choices: [Str]) -> Answers {
  var answers = Answers.new()
  for choice in choices { answers = answers.changed(choice, 1) }
  answers
}

pub fn estimate_of(choices: [Str]) -> Estimate {
  var draft = Estimate.new(book()) catch _ { panic("the book is valid") }
  for choice in choices { draft.toggle(choice) }
  draft
}

pub const usual_terms = Terms {
  discount: 10,
  tax: 20,
  stages: [
    Stage { name: "Deposit", share: 30 },
    Stage { name: "Beta", share: 30 },
    Stage { name: "Launch", share: 40 },
  ],
}

// A draft whose client has been named, so that it can be written and signed.
pub fn acme_estimate(choices: [Str], terms: Terms = Terms {}) -> Estimate {
  acme_estimate_from(book(), choices, terms)
}

// The same, at the sample rates.
pub fn sample_estimate(choices: [Str], terms: Terms = Terms {}) -> Estimate {
  acme_estimate_from(rate_book.sample(), choices, terms)
}

pub fn acme_estimate_from(rates: RateBook, choices: [Str], terms: Terms = Terms {}) -> Estimate {
  var draft = Estimate.new(rates) catch _ { panic("the book is valid") }
  draft.client = "Acme"
  draft.set_terms(terms) catch _ { panic("it isn't signed") }
  for choice in choices { draft.toggle(choice) }
  draft
}

pub fn today() -> Date { Date.of(2027, 1, 8) else panic("that's a date") }

pub fn signed_estimate(
  choices: [Str],
  forms: answers.Count = 0,
  terms: Terms = Terms {},
) -> Estimate {
  var signed = acme_estimate(choices, terms)
  signed.answer("Forms", forms)
  signed.sign(today()) catch e { panic("{e.message}") }
  signed
}

// Returns the text with each run of spaces and line breaks as one space.
pub fn single_spaced(text: Str) -> Text { text.words().list().join(" ") }
