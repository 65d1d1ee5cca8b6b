// Remembers the producer's latest changes to the estimate, and takes them back one at a time.
import ./app { App, BookOffer }
import ./estimate { Estimate, Snapshot }

const max_steps = 100

// The title follows "Took back" in a notice. The rest is how things stood before the step.
pub type Step { title: Text, earlier: Snapshot, book_offer: BookOffer? }

// Runs the action as one step, unless it changes nothing. An action that fails has to leave the
// estimate as it was.
pub fn step<E>(edit app: App, title: Str, action: fn(edit Estimate) fails E) {
  claim if succeeds and app.estimate.snapshot() != (old app.estimate).snapshot() {
    app.steps.last() is some(latest)
      and identical(latest.earlier, (old app.estimate).snapshot())
      and app.steps.size >= min((old app.steps).size + 1, 100)
  } else {
    identical(app.steps, old app.steps)
  }

  earlier = app.estimate.snapshot()
  action(edit app.estimate)
  if app.estimate.snapshot() == earlier { return }
  app.steps.push(Frozen.of(Step { title, earlier, book_offer: app.book_offer }))
  if app.steps.size > max_steps { _ = app.steps.remove(0) }
}

// A step from before the latest signing can never be taken back, so dropping it loses nothing.
pub fn take_back(edit app: App) {
  // It takes back just the latest step, or else leaves the estimate alone.
  claim if (old app.steps).last() is some(latest)
      and latest.earlier.signings == (old app.estimate).versions.size {
    app.estimate.snapshot() == latest.earlier
      and identical(app.book_offer, latest.book_offer)
      and identical(app.steps[..], (old app.steps)[..(old app.steps).size - 1])
  } else {
    identical(app.estimate, old app.estimate)
  }

  if app.steps.pop() is some(latest) and app.estimate.can_go_back_to(latest.earlier) {
    app.estimate.go_back(latest.earlier)
    app.book_offer = latest.book_offer
    app.notice = "Took back {latest.title}."
  } else if app.estimate.signed() is none {
    app.notice = "There's nothing to take back."
  } else {
    app.notice = "There's nothing to take back. What's signed, completed or billed stays."
  }
}
