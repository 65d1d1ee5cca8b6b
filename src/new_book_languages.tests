// What a new rate book does to languages, which may have been typed in or spelled differently.
import system { FakeDisk }
import ./app { App }
import ./estimate
import ./fixtures { edited_book, estimate_of, signed_estimate }
import ./money
import ./rate_book { Choice, RateBook }
import ./rate_update { offer }
import ./revised_books { next_years_book }
import ./screen { Screen }

with Fs, Disk, FileInfo, FileControl = FakeDisk.new()

test "a language that was typed in is kept, and priced by the new book" {
  var draft = estimate_of(["Web"])
  draft.add_language("Welsh")
  before = copy draft
  draft.take_book(fixtures.book())
  expect draft == before
  draft.take_book(next_years_book())
  expect draft.saving("Welsh") == 140
}

test "a ticked language that leaves the book stays, and is priced as a typed one" {
  var screen = Screen.meeting(["iOS", "Arabic"]), book = rate_book.sample()
  book.languages.retain(language => language.name != "Arabic")
  screen.reopen_with(book)
  screen.press("r")
  expect screen.shows("from $15,930.00 to $12,930.00") and not screen.shows("no longer")
  screen.press("y")
  expect screen.shows("[x] Arabic") and not screen.shows("r rates")
  screen.press("u")
  expect screen.shows("Total $15,930.00") and screen.shows("r rates")
}

test "a draft loses a language that the new book can't price" {
  var draft = estimate_of(["Web", "French"])
  draft.take_book(RateBook { ..fixtures.book(), languages: [], other_language_needs: none })
  expect draft.answers == fixtures.ticked(["Web"])
  expect draft.add_language("French") fails estimate.InvalidEstimate { .. }
}

// Welsh is listed now, and needs more than a language that's typed in.
fn book_with_welsh() -> RateBook {
  var book = fixtures.book()
  book.languages.push(Choice { name: "Welsh", needs: ["translate", "map"] })
  book
}

test "a typed language becomes the one that a new book lists, whatever its case" {
  var screen = Screen.new(estimate_of(["Web"]))
  screen.press("lwelsh\r")
  offer(edit screen.app, book_with_welsh())
  screen.press("r")
  expect screen.shows("from $1,070.00 to $1,320.00") and not screen.shows("no longer")
  screen.press("ylwelsh\r")
  expect screen.shows("Total $1,320.00") and screen.shows("[x] Welsh")
}

test "a signed language isn't charged again when a new book lists it in another case" {
  var job = signed_estimate(["Web"])
  job.add_language("welsh")
  job.sign(fixtures.today())
  job.take_book(book_with_welsh())
  job.add_language("Welsh")
  expect not job.has_changes() and job.book.kind_of("Welsh") is none
}

table Spelling | text: Str | language: Str {
  welsh        | "Welsh"   | "Welsh"
  lower_welsh  | "welsh"   | "Welsh"
  upper_welsh  | "WELSH"   | "Welsh"
  french       | "French"  | "French"
  lower_french | "french"  | "French"
}

type LanguageEvent = type_in(Spelling) | take_book_with(Spelling) | sign
type LanguageEvents = List<LanguageEvent> where it.size <= 8

test "each language that's asked for is charged once, however it's spelled" (
  events: LanguageEvents,
) {
  var job = estimate_of(["Web"]), asked_for = Set<Text>()
  job.client = "Acme"
  for event in events {
    match event {
      :type_in(name) => {
        job.add_language(name.text)
        asked_for.add(name.language)
      }
      :take_book_with(name) => job.take_book(edited_book("French", name.text))
      :sign => if job.obstacle() is none { job.sign(fixtures.today()) }
    }

    expect job.total() == money.Money(1000 + 70 * asked_for.size)
    for language in ["Welsh", "French"] {
      expect job.book.languages.count(listed => listed.name.equals_no_case_ascii(language)) <= 1
    }
  }
}

test "a language that was typed and then unticked doesn't look like a change of book" {
  var app = App { estimate: estimate_of(["Web"]) }
  app.estimate.add_language("Welsh")
  app.estimate.toggle("Welsh")
  offer(edit app, fixtures.book())
  expect app.book_offer is none and app.notice.is_empty()
}

type FormEvent = type_in(Spelling) | toggle_language(u8) | toggle(fixtures.Pick) | sign
type FormEvents = List<FormEvent> where it.size <= 8

test "whatever is entered, the same book isn't offered, and a changed one is" (events: FormEvents) {
  var job = estimate_of(["Web"])
  job.client = "Acme"
  for event in events {
    match event {
      :type_in(name) => job.add_language(name.text)
      :toggle_language(at) => job.toggle(job.book.languages[at % job.book.languages.size].name)
      :toggle(pick) => job.toggle(pick.choice)
      :sign => if job.obstacle() is none { job.sign(fixtures.today()) }
    }
  }

  var app = App { estimate: job }
  offer(edit app, fixtures.book())
  expect app.book_offer is none and app.notice.is_empty()
  offer(edit app, next_years_book())
  expect app.book_offer is some(:open(_))
}
