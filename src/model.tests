// Generated rate books, and a slow, plain way to price them. It follows NOTES.md, and shares no
// code with the real pricing.
import random { Rng }
import ./answers { Answers }
import ./payments { Stage, Stages }
import ./pricing { PieceId }
import ./rate_book { Choice, Hundredths, Kind, RateBook, Repeat, Work }
import ./terms { Percent, Terms }

const work_count = 8

// A small book with any web of needs, including circles and repeats. It's drawn from a seed because
// a test's own generated books seldom have a long chain of needs.
pub fn random_book(edit rng: Rng) -> RateBook {
  RateBook {
    agency: "Any Agency",
    currency: "$",
    hourly_rates: Map.of_pairs([("Design", 99.95), ("Code", 120)]),
    every_app_needs: random_needs(edit rng),
    platforms: random_choices(edit rng, ["iOS", "Web"]),
    languages: random_choices(edit rng, ["French", "German"]),
    other_language_needs: random_needs(edit rng),
    screens: random_choices(edit rng, ["Forms", "Lists"]),
    features: random_choices(edit rng, ["Chat", "Shop", "Map"]),
    work: List.filled_by(work_count, number => random_work(edit rng, number)),
  }
}

fn random_choices(edit rng: Rng, names: [Str]) -> List<Choice> {
  names.map(name => Choice { name, needs: random_needs(edit rng) })
}

fn random_needs(edit rng: Rng) -> List<Text> {
  List.filled_by(rng.below(3), _ => "w{rng.below(work_count)}")
}

fn random_work(edit rng: Rng, number: Int) -> Work {
  Work {
    id: "w{number}",
    name: "Work {number}",
    role: if rng.below(2) == 0 { "Design" } else { "Code" },
    hours: Hundredths.units(if rng.below(10) == 0 { 0 } else { rng.below(5000) }),
    per: Repeat.all.filter(_ => rng.below(3) == 0),
    per_screen: match rng.below(5) {
      0 => "Forms"
      1 => "Lists"
      else => none
    },
    needs: random_needs(edit rng),
  }
}

pub fn random_answers(edit rng: Rng, book: RateBook) -> Answers {
  var answers = Answers.new()
  for kind in Kind.all {
    for choice in book.choices(kind) {
      if rng.below(2) == 0 { continue }
      answers = answers.changed(choice.name, if kind is :screens { 1 + rng.below(12) } else { 1 })
    }
  }

  answers
}

// A piece of work that some answers need.
pub data Job {
  id: PieceId,
  title: Text,
  is_per_screen: Bool,
  units: Int,
  unit_cents: Int,
  is_for_every_app: Bool,
  users: List<Text>,
}

pub fn jobs(book: RateBook, answers: Answers) -> List<Job> {
  base_work = with_groundwork(book, answers, book.every_app_needs)
  chosen = (book.platforms + book.languages + book.screens + book.features)
    .filter(choice => answers.count(choice.name) > 0)
    .map(choice => (choice, with_groundwork(book, answers, choice.needs)))

  var found = List<Job>()
  for work in book.work {
    for platform in places(work.per.has(:platform), book.platforms, answers) {
      for language in places(work.per.has(:language), book.languages, answers) {
        users = chosen.filter(((choice, needed)) => {
          needed.has(work.id)
            and (platform is none or platform == choice.name or not book.platforms.has(choice))
            and (language is none or language == choice.name or not book.languages.has(choice))
        })

        place = [platform, language].filter_map(name => name).join(", ")
        found.push(Job {
          id: PieceId { work: work.id, platform, language },
          title: if place.is_empty() { "{work.name}" } else { "{work.name} ({place})" },
          is_per_screen: work.per_screen is not none,
          units: if work.per_screen is some(kind) { answers.count(kind) } else { 1 },
          unit_cents: (book.hourly_rates[work.role].units * work.hours.units + 50) / 100,
          is_for_every_app: base_work.has(work.id),
          users: users.map(((choice, _)) => "{choice.name}"),
        })
      }
    }
  }

  found.filter(job => job.units > 0 and (job.is_for_every_app or not job.users.is_empty()))
}

pub fn cents(jobs: [Job]) -> Int { jobs.sum(job => job.units * job.unit_cents) }

// A percentage is often 0, and sometimes 100. There may be no stages.
pub fn random_terms(edit rng: Rng) -> Terms {
  count = rng.below(5)
  Terms {
    discount: random_percent(edit rng),
    tax: random_percent(edit rng),
    stages: random_stages(edit rng, count),
  }
}

fn random_percent(edit rng: Rng) -> Percent {
  match rng.below(10) {
    0..=2 => 0
    3 => 100
    else => Hundredths.units(rng.below(10_000))
  }
}

// The discount and the tax on this much work, in cents.
pub fn discount(terms: Terms, work: Int) -> Int { percentage(work, terms.discount) }

pub fn tax(terms: Terms, work: Int) -> Int { percentage(work - discount(terms, work), terms.tax) }

pub fn total(terms: Terms, work: Int) -> Int { work - discount(terms, work) + tax(terms, work) }

fn percentage(amount: Int, percent: Percent) -> Int {
  exact = amount * percent.units
  exact / 10_000 + if exact % 10_000 >= 5000 { 1 } else { 0 }
}

// Their shares come to 100.
pub fn random_stages(edit rng: Rng, count: Int) -> Stages {
  var stages: Stages = [], left = 100
  for number in 1..=count {
    share = if number == count { left } else { 1 + rng.below(left - (count - number)) }
    stages.push(Stage { name: "Stage {number}", share })
    left -= share
  }

  stages
}

pub data Bill { name: Text, cents: Int, is_billed: Bool = false }

// The payments for a new total, given those that were signed. The stages' names have to differ.
pub fn bills(stages: [Stage], signed: [Bill], new_total: Int) -> List<Bill> {
  if stages.is_empty() { return [] }
  billed = signed.filter(bill => bill.is_billed)
  open = stages.filter(stage => not billed.any(bill => bill.name == stage.name))
  remainder = new_total - billed.sum(bill => bill.cents)

  var cents = Map<Text, Int>()
  if remainder >= 0 and open.last() is some(final) {
    for stage in open[..open.size - 1] {
      cents[stage.name] = Int(i128(remainder) * stage.share / open.sum(other => other.share))
    }

    cents[final.name] = remainder - cents.values().sum()
  }

  var listed = stages.map(stage => {
    billed.first_where(bill => bill.name == stage.name)
      else Bill { name: stage.name, cents: cents.get(stage.name) else 0 }
  })

  listed += billed.filter(bill => bill.name == "Balance")
  if remainder < 0 or (remainder > 0 and open.is_empty()) {
    listed.push(Bill { name: "Balance", cents: remainder })
  }

  listed
}

fn places(is_repeated: Bool, choices: [Choice], answers: Answers) -> List<Text?> {
  if not is_repeated { return [none] }
  choices.filter(choice => answers.count(choice.name) > 0).map(choice => some(choice.name))
}

// Marks needed work until nothing can change.
fn with_groundwork(book: RateBook, answers: Answers, starts: [Text]) -> Set<Text> {
  has_language = book.languages.any(language => answers.count(language.name) > 0)
  var needed = Set.of(starts)
  for _ in book.work {
    for work in book.work {
      if work.per.has(:language) and not has_language { continue }
      if work.per_screen is some(kind) and answers.count(kind) == 0 { continue }
      if needed.has(work.id) { needed.extend(work.needs) }
    }
  }

  needed
}
