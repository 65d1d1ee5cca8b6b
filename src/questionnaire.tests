import ./app { Tab }
import ./fixtures { Pick, estimate_of, sample_estimate, signed_estimate }
import ./rate_book { Choice }
import ./rate_update
import ./screen { Screen, down, up }
import ./terms { Percent, Terms }

test "ticking a feature reprices the others" {
  var screen = Screen.new(estimate_of(["Web"]))
  expect screen.shows("[ ] Chat add +$5,400.00") and screen.shows("Total $1,000.00")
  screen.select("Shop")
  screen.press(" ")
  expect screen.shows("[x] Shop drop -$5,800.00") and screen.shows("[ ] Chat add +$400.00")
  screen.press("{up} ")
  expect screen.shows("[x] Shop drop -$800.00") and screen.shows("Total $7,200.00")
}

test "the figure on the screen is what Space does to the total" (
  ticks: List<Pick>,
  completed: List<u8>,
  pick: Pick,
  discount: Percent,
  tax: Percent,
) {
  var estimate = signed_estimate(
    ["iOS", "Web", "French", "Chat", "Shop", "Map"],
    forms: 1,
    terms: Terms { discount, tax },
  )
  for at in 0..estimate.pieces.size {
    if estimate.signed_units(at) > 0 and completed.any(n => n % estimate.pieces.size == at) {
      estimate.complete(at, 1)
    }
  }

  for tick in ticks { estimate.toggle(tick.choice) }
  before = estimate.total()
  var screen = Screen.new(estimate)
  screen.select(pick.choice)
  row = screen.selection()
  screen.press(if pick is :forms { "+" } else { " " })
  expect row.trim().ends_with(" {estimate.format_change(screen.app.estimate.total() - before)}")
}

test "+ and - count screens, and stop at the ends of the range" {
  var screen = Screen.new(estimate_of(["Web"]))
  screen.select("Forms")
  screen.press("-+++-")
  expect screen.shows("2 Forms next +$20.00") and screen.shows("Total $1,040.00")
  screen.app.estimate.answer("Forms", 9998)
  screen.press("++")
  expect screen.shows("9999 Forms one fewer -$20.00")
}

test "the selection steps over headings" {
  var screen = Screen.new(estimate_of([]))
  screen.press(up)
  expect screen.selection().contains("iOS")
  screen.press("{down}{down}")
  expect screen.selection().contains("French")
  screen.press(up)
  expect screen.selection().contains("Web")
}

test "it warns that prices are incomplete until a platform is ticked" {
  var screen = Screen.new(estimate_of([]))
  expect screen.shows("Tick a platform")
  screen.press(" ")
  expect not screen.shows("Tick a platform")
}

test "the selection stays on its feature when a language is added" {
  var screen = Screen.new(sample_estimate(["iOS"]))
  screen.select("Chat")
  screen.press("lWelsh\r ")
  expect screen.shows("[x] Chat") and screen.shows("[ ] User profiles")
  expect screen.shows("Total $38,000.00")
}

// A way for the form to gain, lose or reorder rows. A book can be taken from any screen.
type Reshaping = add_language | take_book(adds: Kind?, drops: Pick?, is_reversed: Bool, from: Tab)
type Reshapings = List<Reshaping> where it.size <= 4

fn revised(choices: [Choice], added: Text?, dropped: Str?, is_reversed: Bool) -> List<Choice> {
  var listed = choices.filter(choice => choice.name != dropped)
  if added is some(name) { listed.insert(0, Choice { name }) }
  if is_reversed { listed.reversed() } else { listed }
}

test "the selection stays on its choice, however the rows around it change" (
  is_signed: Bool,
  selected: Pick,
  reshapings: Reshapings,
) {
  var screen =
    Screen.new(if is_signed { fixtures.signed_estimate(["Web"]) } else { estimate_of(["Web"]) })
  screen.select(selected.choice)
  for at, reshaping in reshapings {
    match reshaping {
      :add_language => screen.press("lTyped {at}\r")
      :take_book(adds, drops, is_reversed, from) => {
        dropped = if drops == selected or drops == :forms { none } else { drops?.choice }
        lists = Kind.all.map(kind => {
          added = if adds == kind { some("Added {at}") } else { none }
          revised(fixtures.book().choices(kind), added, dropped, is_reversed)
        })

        [platforms, languages, screens, features] = lists else panic("there are four kinds")
        book = RateBook { ..fixtures.book(), platforms, languages, screens, features }
        rate_update.offer(edit screen.app, book)
        screen.press("{from.key}ry1")
      }
    }

    expect screen.selection().contains(selected.choice)
  }
}

test "the selection follows a typed language to a new book's spelling of it" {
  var screen = Screen.new(estimate_of(["Web"]))
  screen.press("lwelsh\r")
  screen.select("welsh")
  rate_update.offer(edit screen.app, fixtures.edited_book("French", "Welsh"))
  screen.press("ry")
  expect screen.selection().contains("[x] Welsh")
}

test "a language isn't mistaken for the feature that's selected" {
  var screen = Screen.new(estimate_of(["Web"]))
  screen.select("Chat")
  screen.press("lchat\r")
  expect screen.selection().contains("[ ] Chat")
}

test "if the selected choice has gone, the selection is on another" {
  var screen = Screen.new(estimate_of(["Web"])), book = fixtures.book()
  (gone, next) = each(("Shop", "Map"), ("Map", "Shop"))
  screen.select(gone)
  book.features.retain(feature => feature.name != gone)
  rate_update.offer(edit screen.app, book)
  screen.press("ry")
  expect screen.selection().contains(next)
}
