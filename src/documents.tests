import unicode
import ./fixtures { estimate_of, signed_estimate, today }

test "a proposal lists each piece of work once, and what each feature would save" {
  var estimate = estimate_of(["iOS", "French", "Chat", "Shop"])
  estimate.client = "Acme"
  estimate.answer("Forms", 3)
  estimate.toggle_optional("Map")
  expect next(estimate, today()).text == """
    PROPOSAL
    --------
    For   Acme
    From  Test Agency
    Date  2027-01-08

    Price: $7,430.00

    Scope
    -----
    Platforms        iOS
    Extra languages  French
    Screens          Forms: 3

    Features
    --------
    Chat  dropping it saves  $400.00
    Shop  dropping it saves  $800.00

    Options, not in the price
    -------------------------
    Map  adding it costs  $250.00

    Each figure is for that change alone. Features share work, so the figures
    for several changes can't be added together.

    Work that every app needs
    -------------------------
    Setup    $1,000.00

    Shared groundwork, charged once
    -------------------------------
    Server      $3,000.00  Chat, Shop
    Accounts    $2,000.00  Chat, Shop

    Work for one choice
    -------------------
    Store release (iOS)               $100.00  iOS
    Translation (French)               $70.00  French
    Build forms (iOS)     3 x $20.00   $60.00
    Chat screens (iOS)                $400.00  Chat
    Checkout                          $800.00  Shop

    Total: $7,430.00

    Accepted by: ______________________________   Date: ______________

    """
}

test "a change order that swaps features doesn't credit or charge their groundwork" {
  var estimate = signed_estimate(["Web", "Chat"], forms: 5)
  for feature in ["Chat", "Shop"] { estimate.toggle(feature) }
  estimate.answer("Forms", 3)
  expect next(estimate, today()).text == """
    CHANGE ORDER 1
    --------------
    For   Acme
    From  Test Agency
    Date  2027-01-08

    What changes
    ------------
    Forms  from 5 to 3
    Chat   dropped
    Shop   added

    Work added
    ----------
    Checkout    +$800.00

    Work credited
    -------------
    Build forms (Web)   2 x $20.00   -$40.00
    Chat screens (Web)              -$400.00

    Not credited, because it's still needed
    ---------------------------------------
    Server    $3,000.00  Shop
    Accounts  $2,000.00  Shop

    Price
    -----
    Signed on 2027-01-08  $6,500.00
    This change            +$360.00
    New total             $6,860.00

    Accepted by: ______________________________   Date: ______________

    """
}

test "a change order credits only the screens that aren't completed" {
  var estimate = signed_estimate(["Web"], forms: 5)
  forms = estimate.pieces.find_where(piece => piece.title() == "Build forms (Web)")
    else panic("it's in the book")
  estimate.complete(forms, 4)
  estimate.answer("Forms", 1)
  text = next(estimate, today()).text
  expect text.contains("credited\n-------------\nBuild forms (Web)  1 x $20.00  -$20.00\n")
  expect text.contains("completed\n{"-".repeat(36)}\nBuild forms (Web)  3 x $20.00  $60.00\n")
}

test "a proposal ends with its discount, tax and payments" {
  estimate = fixtures.sample_estimate(["iOS"], fixtures.usual_terms)
  text = next(estimate, today()).text
  expect text.contains("Price: $11,340.00") and text.ends_with("""
    Store submission (iOS)    $800.00  iOS

    Summary
    -------
    Work            $10,500.00
    Discount (10%)  -$1,050.00
    Tax (20%)       +$1,890.00

    Total: $11,340.00

    Payments
    --------
    Deposit  30%  $3,402.00
    Beta     30%  $3,402.00
    Launch   40%  $4,536.00

    Accepted by: ______________________________   Date: ______________

    """)
}

// What a proposal has between the heading Terms and the signature.
fn printed_terms(paragraphs: [Text]) -> Text? {
  estimate = Estimate.new(rate_book.RateBook { ..fixtures.book(), terms: paragraphs })
  text = next(estimate, today()).text
  (_, rest) = text.cut_text("\nTerms\n-----\n")
  "{(try rest).trim_suffix(signature)}"
}

test "the terms are wrapped to 80 columns, with a blank line between paragraphs" {
  full_row = "word ".repeat(15) + "fits."
  expect printed_terms(["{full_row} Next\trow.", " ", "Either:\r\n- this\n- or that\n"])
    == "{full_row}\nNext row.\n\nEither:\n- this\n- or that\n"
  expect printed_terms([]) is none and printed_terms([""]) is none
}

test "terms with no spaces are wrapped too, and lose nothing" {
  paragraph = each("x", "契約", "é", "https://example.com/a").repeat(90)
  rows = (printed_terms([paragraph]) else panic("it has terms")).lines().map(row => "{row}")
  expect rows.all(row => unicode.display_width(row) <= 80) and rows.join("") == paragraph
}

test "terms can't put an escape sequence in a proposal" {
  expect printed_terms(["a\x1b[2Jb"]) == "a\u{fffd}[2Jb\n"
}
