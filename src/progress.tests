import ./fixtures { estimate_of, signed_estimate }
import ./screen { Screen }

test "completed work comes out of a feature's saving, and is free to add again" {
  var screen = Screen.new(signed_estimate(["Web", "Chat"]))
  screen.press("4")
  screen.select("Server")
  screen.press(" n")
  expect screen.shows("Completed so far: $0.00")
  screen.press(" y ")
  expect screen.shows("Completed so far: $3,000.00") and screen.shows("can't be undone")

  screen.press("1")
  screen.select("Chat")
  expect screen.shows("Chat drop -$2,400.00") and screen.shows("Completed, no credit $3,000.00")
  screen.press(" ")
  expect screen.shows("change -$2,400.00") and screen.shows("Chat add +$2,400.00")
  expect screen.shows("Already completed $3,000.00")
  screen.press("4")
  expect screen.shows("[x] Server no longer needed")
}

test "screens are completed by a count, which only goes up" {
  var screen = Screen.new(signed_estimate(["Web"], forms: 5))
  screen.press("4")
  screen.select("Build forms")
  screen.press(" 3\ry")
  expect screen.shows("3/5 Build forms (Web)")
  screen.press(each(" 2\r", " 6\r"))
  expect screen.shows("Type a whole number from 4 to 5.")
}

test "work that's finished for one platform doesn't pay for another" {
  var screen = Screen.new(signed_estimate(["Web", "Chat"]))
  screen.press("4")
  screen.select("Chat screens (Web)")
  screen.press(" y")
  for platform in ["Web", "iOS"] { screen.app.estimate.toggle(platform) }
  expect screen.shows("change +$500.00")
}

test "only signed work is listed" {
  var screen = Screen.new(estimate_of(["Web"]))
  screen.press("4 y")
  expect screen.shows("Once the client has signed")

  screen.app.estimate = signed_estimate(["Web"])
  screen.app.estimate.toggle("Map")
  expect screen.shows("Setup") and not screen.shows("Map view")
}
