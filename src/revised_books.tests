// Later and earlier editions of a rate book, for the tests of taking a new one.
import json
import ./fixtures { edited_book }
import ./rate_book { Choice, RateBook, Work }

// The rate has doubled, Map has gone, Polls is new, and every app now needs its work.
pub fn next_years_book() -> RateBook {
  var book = edited_book(`"Developer": 10`, `"Developer": 20`)
  book.features.retain(feature => feature.name != "Map")
  book.features.push(Choice { name: "Polls", needs: ["polls", "server"] })
  book.work.push(Work { id: "polls", name: "Voting", role: "Developer", hours: 6 })
  book.every_app_needs.push("polls")
  book
}

pub fn with_new_id(book: RateBook, from: Str, to: Str) -> RateBook {
  rate_book.parse(json.encode(book).replace("\"{from}\"", "\"{to}\""))
}

// The book as it was before it had this choice, or any work for each of its screens.
pub fn before_it_had(later: RateBook, name: Str) -> RateBook {
  var book = copy later
  book.work.retain(work => work.per_screen != name)
  ids = book.work.map(work => "{work.id}")
  book.every_app_needs.retain(id => ids.has(id))
  book.other_language_needs =
    book.other_language_needs.map(needs => needs.filter(id => ids.has(id)))
  for edit work in book.work { work.needs.retain(id => ids.has(id)) }
  book.platforms = without(book.platforms, name, ids)
  book.languages = without(book.languages, name, ids)
  book.screens = without(book.screens, name, ids)
  book.features = without(book.features, name, ids)
  book
}

fn without(choices: [Choice], name: Str, ids: [Text]) -> List<Choice> {
  choices
    .filter(choice => choice.name != name)
    .map(choice => Choice { ..choice, needs: choice.needs.filter(id => ids.has(id)) })
}
