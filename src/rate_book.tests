import random
import ./fixtures { book, edited_book, ticked }
import ./model
import ./pricing { total }
import ./estimate

test "groundwork that's reached by two routes is charged once" {
  pieces = book().pieces()
  expect total(pieces, ticked([])) == 1000
  expect total(pieces, ticked(["Web", "Shop"])) == 6800
  expect total(pieces, ticked(["Web", "Shop", "Chat"])) == 7200
}

test "work is repeated for each platform and screen" {
  expect total(book().pieces(), ticked(["iOS", "Web"]).changed("Forms", 5)) == 1000 + 100 + 200
}

test "a platform or a language needs only its own piece" {
  two_languages = edited_book(`"languages": [`, `"languages": [{"name": "English"}, `)
  expect total(two_languages.pieces(), ticked(["iOS", "Web", "English", "French"])) == 1170
}

test "a price is rounded to the nearest cent for each unit" {
  var odd = edited_book(`"hours": 2,`, `"hours": 0.5,`)
  odd.hourly_rates["Developer"] = 0.25
  expect odd.pieces().first_where(piece => piece.id.work == "form")?.unit_price == 0.13
}

fn problem(from: Str, to: Str) -> Text {
  _ = parse(fixtures.book_json.replace(from, to)) catch e { return e.reason }
  "none"
}

test "a mistake in the book is named" {
  expect problem(`["map"]`, `["nap"]`) == `no work has the id "nap"`
  expect problem(`["setup"]`, `["upset"]`) == `no work has the id "upset"`
  expect problem(`["server"]`, `["sever"]`) == `no work has the id "sever"`
  expect problem(`"id": "map"`, `"id": "shop"`) == `the id "shop" is used twice`
  expect problem(`"name": "Map",`, `"name": "Web",`) == `the name "Web" is used twice`
  expect problem(`"per_screen": "Forms"`, `"per_screen": "Map"`)
    == `no kind of screen is named "Map"`
  expect problem(`{"Developer"`, `{"Designer"`) == `there's no hourly rate for "Developer"`
}

test "a misspelled field, a repeated one or a number out of range is refused with its line" {
  expect problem(`"needs": ["map"]`, `"need": ["map"]`).starts_with("line 10: ")
  expect problem(`"hours": 25`, `"hours": -1`).contains("can't be negative")
  expect problem(`"Developer": 10`, `"Developer": -10`).starts_with("line 2: ")
  expect problem(`"Developer": 10`, `"Developer": 10.005`).starts_with("line 2: ")
  expect problem(`"Developer": 10`, `"Developer": 10, "Developer": 9`).starts_with("line 2: ")
  expect problem(`"name": "Map",`, `"name": " ",`).contains("can't be blank")
}

test "something needs each piece of the sample book's work" {
  pieces = sample().pieces().filter(piece => not piece.needs.is_empty())
  expect sample().work.all(work => pieces.any(piece => piece.id.work == work.id))
}

test "a book is refused if its totals could overflow" {
  hours = each("100000000000", "100000000001", "90000000000000000")
  expect problem(`"hours": 25`, "\"hours\": {hours}").starts_with("its work adds up to more than")

  largest = edited_book(`"hours": 2,`, `"hours": 49999999000,`).pieces()
  expect total(largest, ticked(["iOS", "Web"]).changed("Forms", 9999)) > 9_000_000_000_000_000
}

type Index = Int where 0 <= it < 5

// The model marks needed work until nothing changes. Work number i takes 10^i hours, so each digit
// of the total says how often one was charged.
test "matches a plain model, on any web of needs" (
  work_needs: List<(Index, Index)>,
  feature_needs: List<(Index, Index)>,
  wanted: List<Index>,
  repeated: List<Index>,
  for_each_form: List<Index>,
  forms: Index,
) {
  var generated = RateBook {
    ..book(),
    every_app_needs: [],
    languages: [],
    screens: [Choice { name: "Forms" }],
    features: [],
    work: [],
  }

  generated.platforms = [Choice { name: "iOS" }, Choice { name: "Web" }, Choice { name: "TV" }]
  var answers = ticked(["iOS", "Web"]).changed("Forms", forms)
  for i in 0..5 {
    generated.features.push(Choice { name: "f{i}", needs: ids_needed_by(i, feature_needs) })
    generated.work.push(Work {
      id: "w{i}",
      name: "Work",
      role: "Developer",
      hours: Hundredths.units(100 * 10.pow(i)),
      per: if repeated.has(i) { [:platform] } else { [] },
      per_screen: if for_each_form.has(i) { "Forms" } else { none },
      needs: ids_needed_by(i, work_needs),
    })

    if wanted.has(i) { answers = answers.changed("f{i}", 1) }
  }

  units = List.filled_by(5, i => {
    (if repeated.has(i) { 2 } else { 1 }) * (if for_each_form.has(i) { forms } else { 1 })
  })

  var is_needed = [false; 5]
  for (feature, work) in feature_needs {
    if wanted.has(feature) { is_needed[work] = true }
  }

  for _ in 0..5 {
    for (work, groundwork) in work_needs {
      if is_needed[work] and units[work] > 0 { is_needed[groundwork] = true }
    }
  }

  var hours = 0
  for i in 0..5 {
    if is_needed[i] { hours += 10.pow(i) * units[i] }
  }

  expect total(generated.pieces(), answers).units == hours * 1000
}

fn ids_needed_by(user: Index, needs: [(Index, Index)]) -> List<Text> {
  needs.filter(need => need.0 == user).map(need => "w{need.1}")
}

test "work that there's none of doesn't call for its groundwork" {
  (repeat, choice) = each((`"per": ["language"]`, "French"), (`"per_screen": "Forms"`, "Forms"))
  pieces = edited_book(`"hours": 25`, "\"hours\": 25, {repeat}, \"needs\": [\"accounts\"]").pieces()
  server = pieces.filter(piece => piece.id.work == "server")
  expect total(server, ticked(["Web", "Map"])) == 0
  expect total(server, ticked(["Web", choice])) == 0
  expect total(server, ticked(["Web", "Map", choice])) == 3000
}

test "each piece is charged as in the model, with needs of every kind" (seed: Int) {
  var rng = random.new(seed)
  for round in 0..10 {
    drawn = if round == 0 { sample() } else { model.random_book(edit rng) }
    answers = model.random_answers(edit rng, drawn)
    pieces = drawn.pieces()
    charged = pieces.filter(piece => piece.charged_units(answers) > 0)
    jobs = model.jobs(drawn, answers)
    expect charged.map(
      piece => (piece.id, Int(piece.charged_units(answers)), piece.unit_price.units)
    ) == jobs.map(job => (job.id, job.units, job.unit_cents))
    expect total(pieces, answers).units == model.cents(jobs)
  }
}

test "a book with work for each platform, but no platforms, is refused" {
  expect problem(`{"name": "iOS", "needs": ["store"]}, {"name": "Web"}`, "")
    == `"store" is done for each platform, but there are no platforms`
}

fn everything_in(book: RateBook) -> Answers {
  ticked(Kind.all.flat_map(kind => book.choices(kind).map(choice => choice.name[..])))
}

test "whichever lists a book leaves out, it's refused or its work is charged" (per: List<Repeat>) {
  work = Work { id: "app", name: "App", role: "Developer", hours: 1, per }
  small = RateBook {
    ..book(),
    every_app_needs: ["app"],
    platforms: each([], [Choice { name: "Web" }]),
    languages: each([], [Choice { name: "French" }]),
    other_language_needs: none,
    screens: each([], [Choice { name: "Forms" }]),
    features: [],
    work: [Work { ..work, per_screen: each(none, some("Forms")) }],
  }

  accepted = parse(json.encode(small)) catch _ {
    // A book is only refused if its work has nowhere to go.
    expect total(small.pieces() catch _ { [] }, everything_in(small)) == 0
    return
  }

  // Languages are extra ones, so an agency that offers none has no such work to do.
  expected = if per.has(:language) and small.languages.is_empty() { 0 } else { 10 }
  expect total(accepted.pieces(), everything_in(accepted)) == money.Money(expected)
}

test "a misspelled id in what other languages need is found before the meeting" {
  expect problem(`"other_language_needs": ["translate"]`, `"other_language_needs": ["translat"]`)
    == `no work has the id "translat"`
}

// The price of every choice in the book, and of a language that's typed in.
fn full_price(source: RateBook) -> money.Money {
  var job = estimate.Estimate.new(source)
  job.add_language("Welsh")
  total(job.pieces, everything_in(job.book))
}

test "a book with any one word misspelled is refused, or prices everything as before" {
  var parts = fixtures.book_json.split('"').map(part => "{part}")
  parts[each(0..parts.size / 2) * 2 + 1] += "x"
  misspelled = parse(parts.join(`"`)) catch _ { return }
  expect full_price(misspelled) == full_price(book())
}

test "a book's terms have to be a list of paragraphs" {
  with_terms = fixtures.book_json.replace(`"currency"`, `"terms": ["Pay promptly."], "currency"`)
  expect parse(with_terms).terms == ["Pay promptly."]
  mistake = each("30", `"Pay promptly."`, "[30]")
  expect problem(`"currency"`, "\"terms\": {mistake}, \"currency\"").contains("terms")
}

fn sample_with_french_twice() -> RateBook {
  var doubled = sample()
  doubled.languages.push(Choice { name: "french", needs: ["glossary", "proofread"] })
  doubled
}

test "a book that lists a language in two spellings is refused" {
  expect parse(json.encode(sample_with_french_twice())) fails InvalidBook {
    reason: `the language "French" is listed again as "french"`,
  }
}

test "an estimate that was saved with such a book opens at the same price, and can leave it behind" {
  var saved = estimate.Estimate.new(sample_with_french_twice())
  for choice in ["iOS", "French", "french"] { saved.toggle(choice) }
  var opened = estimate.Estimate.from_json(saved.to_json())
  expect opened.total() == 13_610
  opened.take_book(sample())
  expect opened.total() == 12_930
}

table Spelling    | text: Str         | language: Int {
  french          | "French"          | 0
  lower_french    | "french"          | 0
  upper_french    | "FRENCH"          | 0
  greek           | "Ελληνικά"        | 1
  upper_greek     | "ΕΛΛΗΝΙΚΆ"        | 1
  canadian_french | "French (Canada)" | 2
}

type Spellings = List<Spelling> where it.size <= 4

test "a book is refused just when ticking all its languages would pay for one twice" (
  listed: Spellings,
) {
  languages = listed.map(name => Choice { name: name.text, needs: ["translate"] })
  count = Set.of(listed.map(name => name.language)).size
  accepted = parse(json.encode(RateBook { ..book(), languages })) catch _ {
    expect count < listed.size
    return
  }

  expect total(accepted.pieces(), ticked(listed.map(name => name.text))).units
    == 100_000 + 7000 * count
}
