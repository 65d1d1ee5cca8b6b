// Opens a folder as it was left before estimates had terms.
import io
import system { FakeDisk }
import ./screen { Screen }

with Fs, Disk, FileInfo, FileControl = FakeDisk.new()

const sample_json: Str = embed "../sample-rates.json"

const proposal = """
  PROPOSAL
  --------
  For   Acme
  From  Sample Agency
  Date  2027-01-08

  Price: $12,930.00

  Scope
  -----
  Platforms        iOS
  Extra languages  French
  Screens          None

  Work that every app needs
  -------------------------
  Kick-off and planning    $2,400.00
  Visual identity          $3,520.00
  App shell (iOS)          $2,500.00
  Release testing (iOS)    $1,280.00

  Work for one choice
  -------------------
  Store submission (iOS)            $800.00  iOS
  Localization setup (iOS)        $1,750.00  French
  Glossary (French)                 $360.00  French
  Language check (iOS, French)      $320.00  French

  Total: $12,930.00

  Accepted by: ______________________________   Date: ______________

  """

fn open_folder(signed: Str) -> Screen {
  io.make_folders("acme")
  io.save("acme/proposal.txt", proposal)
  io.save(
    "acme/estimate.json",
    """
      \{"client": "Acme", "answers": \{"counts": \{"iOS": 1, "French": 1}}, "shortlist": [],
        "signed": [{signed}], "completed": [], "book": {sample_json}}
      """,
  )
  Screen.reopened()
}

test "a proposal that was sent is signed as it was sent" {
  var screen = open_folder(signed: "")
  screen.press("3sy")
  expect screen.shows("Signed proposal.txt as it was sent") and screen.shows("Signed $12,930.00")
  expect io.read_text("acme/proposal.txt") == proposal
  screen.press("5")
  expect screen.shows("Discount 0% $0.00") and screen.shows("Tax 0% $0.00")
  expect screen.shows("No payment stages")
}

test "an estimate that was signed has the same prices" {
  var screen = open_folder(
    signed: `{"date": "2027-01-08", "answers": {"counts": {"iOS": 1}}, "total": 10500.00}`
  )
  expect screen.shows("Signed $10,500.00, change +$2,430.00") and screen.shows("Total $12,930.00")
}
