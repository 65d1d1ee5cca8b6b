// Turns a book into pieces of work, each with its price and the choices that need it.
part of rate_book

// Lists every piece of work that any answers could call for.
pub fn RateBook.pieces(self) -> List<Piece> {
  claim if succeeds { @is_listed_in(result) }
  claim if succeeds {
    every piece in result { piece.completed == 0 }
  }

  @check_choices()
  var needs = @needs_by_work(@work_by_id())
  var pieces = List<Piece>()
  for at, work in @work {
    invariant has_distinct_ids(pieces)
    invariant every piece in pieces {
      any earlier in @work[..at] { @describes(earlier, piece) }
    }

    invariant every earlier in @work[..at] { @is_covered(earlier, pieces) }
    invariant every later in @work[at..] { @are_needs_of(later.id, needs.get(later.id) else []) }

    pieces.append(@pieces_of(work, Frozen.of(needs.swap_remove(work.id) else [])))
  }

  check_sum(pieces)
  pieces
}

fn RateBook.pieces_of(self, work: Work, needs: Frozen<List<Need>>) -> List<Piece> {
  proved require has_distinct_names(@platforms) and has_distinct_names(@languages)
  proved require @are_needs_of(work.id, needs)

  claim if succeeds { has_distinct_ids(result) and @is_covered(work, result) }
  claim if succeeds {
    every piece in result { @describes(work, piece) and piece.completed == 0 }
  }

  unit_price = @unit_price(work)
  @piece_ids(work).map(id => Piece {
    id,
    name: work.name,
    unit_price,
    needs: @needs_of_piece(needs, id),
    per_screen: work.per_screen,
  })
}

fn RateBook.needs_of_piece(self, needs: Frozen<List<Need>>, piece: PieceId) -> Frozen<List<Need>> {
  claim if @are_needs_of(piece.work, needs) { @has_true_needs(piece, result) }

  // The pieces of one work usually have the same needs, and then share them.
  if needs.all(need => @is_for_piece(need, piece)) { return needs }
  Frozen.of(needs.filter(need => @is_for_piece(need, piece)))
}

// A platform or a language needs only its own piece. If iOS needs a store release for each
// platform, that doesn't call for one on the web.
fn RateBook.is_for_piece(self, need: Need, piece: PieceId) -> Bool {
  claim result == @may_need(need.choice, piece)

  choice = need.choice else return true
  not is_another(choice, piece.platform, @platforms)
    and not is_another(choice, piece.language, @languages)
}

fn is_another(choice: Str, own: Text?, of_its_kind: [Choice]) -> Bool {
  own is some(name) and name != choice and of_its_kind.any(other => other.name == choice)
}

fn RateBook.needs_by_work(self, work: Map<Text, Work>) -> Map<Text, List<Need>> {
  proved require @is_indexed_by(work)

  claim if succeeds {
    every id: Text { @are_needs_of(id, result.get(id) else []) }
  }

  found = @all_needs(work)
  var needs = Map<Text, List<Need>>()
  spec listed = found
  for at, (work_id, work_need) in take found {
    invariant every id: Text {
      every need: Need {
        (needs.get(id) else []).has(need) == listed[..at].has((id, need))
      }
    }

    needs.get_or_insert(work_id, []).push(work_need)
  }

  prove every id: Text { @are_needs_of(id, needs.get(id) else []) } by {
    search_is_exact(self, listed, id, needs.get(id) else [])
  }

  needs
}

// Lists each need with the id of its work, in the order of the form.
fn RateBook.all_needs(self, work: Map<Text, Work>) -> List<(Text, Need)> {
  proved require @is_indexed_by(work)

  claim if succeeds {
    @has_direct_needs(result) and @are_sound(result) and @is_closed(result, result)
  }

  var pending = @direct_needs()
  spec direct = pending
  pending.reverse()

  // Work may need other work in a circle, so each need is followed just once.
  var seen = Set<(Text, Need)>()
  while pending.pop() is some((id, need)) {
    invariant every entry in pending { @is_sound(entry.0, entry.1) }
    invariant every entry in seen { @is_sound(entry.0, entry.1) }
    invariant every entry in direct { seen.has(entry) or pending.has(entry) }
    invariant @is_closed(seen.keys(), seen.keys() + pending)

    if not seen.add((id, need)) { continue }
    needed = work.get(id) else fail unknown_work(id)
    passed = @passed_down(need, needed)
    prove every groundwork in needed.needs { @is_sound(groundwork, passed) } by {
      groundwork_is_sound(self, need, needed, passed, groundwork)
    }

    pending.append(needed.needs.map(groundwork => (groundwork, passed)))
  }

  seen.into_list()
}

// The needs that are written in the book, without their groundwork.
fn RateBook.direct_needs(self) -> List<(Text, Need)> {
  claim @has_direct_needs(result) and @are_sound(result)

  var needs = @every_app_needs.map(id => (id, Need { choice: none }))
  listed = @platforms + @languages + @screens + @features
  for at, choice in listed {
    invariant every earlier in listed[..at] {
      every id in earlier.needs { needs.has((id, Need { choice: earlier.name })) }
    }

    needs += choice.needs.map(id => (id, Need { choice: choice.name }))
  }

  prove every entry in needs { @is_sound(entry.0, entry.1) }

  needs
}

// Work calls for its groundwork only while there's some of it to do. Platforms don't come into
// this, since every app that's proposed has one.
fn RateBook.passed_down(self, need: Need, work: Work) -> Need {
  claim @passes_down(need, work, result)

  var only_with = copy need.only_with
  if work.per.has(:language) {
    only_with.push_unique(@languages.map(language => language.name))
  }

  if work.per_screen is some(kind) { only_with.push_unique([kind]) }
  only_with.sort()
  Need { choice: need.choice, only_with }
}

fn unknown_work(id: Str) -> InvalidBook { InvalidBook { reason: "no work has the id \"{id}\"" } }

fn RateBook.work_by_id(self) -> Map<Text, Work> {
  claim if succeeds { @has_distinct_work() and @is_indexed_by(result) }

  var by_id = Map<Text, Work>()
  for at, work in @work {
    invariant every earlier in @work[..at] { by_id.has(earlier.id) }

    if by_id.has(work.id) {
      fail InvalidBook { reason: "the id \"{work.id}\" is used twice" }
    }

    by_id[work.id] = work
  }

  for work in @work {
    if work.needs.first_where(id => not by_id.has(id)) is some(id) { fail unknown_work(id) }
  }

  by_id
}

fn RateBook.check_choices(self) {
  claim if succeeds {
    has_distinct_names(@platforms) and has_distinct_names(@languages)
  }

  var names = Set<Text>()
  for kind in Kind.all { add_names(edit names, @choices(kind)) }
  for work in @work {
    if work.per_screen is some(name) and @kind_of(name) != :screens {
      fail InvalidBook { reason: "no kind of screen is named \"{name}\"" }
    }
  }
}

fn add_names(edit names: Set<Text>, choices: [Choice]) {
  claim if succeeds { has_distinct_names(choices) }

  for choice in choices {
    if not names.add(choice.name) {
      fail InvalidBook { reason: "the name \"{choice.name}\" is used twice" }
    }
  }
}

fn RateBook.unit_price(self, work: Work) -> Price {
  claim if succeeds {
    @hourly_rates.get(work.role) is some(hourly)
      and result.units == (hourly.units * work.hours.units + 50) / 100
  }

  rate: money.Money = @hourly_rates.get(work.role)
    else fail InvalidBook { reason: "there's no hourly rate for \"{work.role}\"" }
  price = rate.mul(work.hours, :half_up) else fail too_expensive()
  Price.of(price) else fail too_expensive()
}

fn RateBook.piece_ids(self, work: Work) -> List<PieceId> {
  proved require has_distinct_names(@platforms) and has_distinct_names(@languages)

  claim every a in 0..result.size {
    every b in 0..a { result[a] != result[b] }
  }

  claim every id: PieceId { result.has(id) == @has_piece(work, id) }

  platforms = repeats(work.per.has(:platform), @platforms)
  languages = repeats(work.per.has(:language), @languages)
  var ids = List<PieceId>()
  for at, platform in platforms {
    invariant every id: PieceId {
      ids.has(id)
        == (id.work == work.id and platforms[..at].has(id.platform) and languages.has(id.language))
    }

    ids += languages.map(language => PieceId { work: work.id, platform, language })
  }

  ids
}

fn repeats(is_repeated: Bool, choices: [Choice]) -> List<Text?> {
  proved require has_distinct_names(choices)

  claim every a in 0..result.size {
    every b in 0..a { result[a] != result[b] }
  }

  claim every place: Text? { result.has(place) == is_place(place, is_repeated, choices) }

  if is_repeated { choices.map(choice => some(choice.name)) } else { [none] }
}

fn check_sum(pieces: [Piece]) {
  var sum: Price = 0
  for piece in pieces {
    sum = Price.of(sum + piece.unit_price) else fail too_expensive()
  }
}

fn too_expensive() -> InvalidBook {
  InvalidBook { reason: "its work adds up to more than {money.format(money.max_price, "")}" }
}
