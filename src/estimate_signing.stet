// Signing an estimate, and what can happen to it afterward.
part of estimate

// What the client signed: first the proposal, and then each change order.
pub data Version { date: Date, answers: Answers, total: Money }

pub fn Estimate.signed(self) -> read Version? { @versions.last() }

pub fn Estimate.has_changes(self) -> Bool {
  @signed() is some(version) and version.answers != @answers
}

// Says why there's nothing to put to the client yet, or returns none if there is.
pub fn Estimate.obstacle(self) -> Refusal? {
  if @client.is_blank() { return :no_client }
  if @signed() is not none and not @has_changes() { return :no_changes }
  if @lacks_platform() { return :no_platform }
  if @terms.shares_add_up() { none } else { :uneven_shares }
}

pub fn Estimate.lacks_platform(self) -> Bool {
  not @book.platforms.is_empty()
    and not @book.platforms.any(platform => @answers.has(platform.name))
}

pub fn Estimate.sign(edit self, date: Date) {
  claim succeeds == ((old self).obstacle() is none)
  claim @versions.size == (old @versions).size + if succeeds { 1 } else { 0 }
  claim if succeeds {
    @signed() is some(version)
      and version.total == (old self).total()
      and identical(version.answers, old @answers)
  }

  // **Nobody signs for no app.**
  claim if succeeds and not @book.platforms.is_empty() {
    any platform in @book.platforms { @answers.count(platform.name) > 0 }
  }

  // The payments that are signed are those that the document listed.
  claim if succeeds { @signed_payments == (old self).next_payments() }

  if @obstacle() is some(refusal) { fail refusal }
  listed = @next_payments()
  @versions.push(Version { date, answers: @answers, total: @total() })
  @signed_payments = listed
}

pub fn Estimate.discard_changes(edit self) {
  claim if @signed() is some(version) {
    identical(@answers, version.answers) and @total() == version.total
  }

  if @signed() is some(version) { @answers = version.answers }
}

// How many units of the piece at this position the client has signed for.
pub fn Estimate.signed_units(self, at: Size) -> Count {
  require at < @pieces.size

  if @signed() is some(version) { @pieces[at].charged_units(version.answers) } else { 0 }
}

// Any version will do, since work may have been completed and then dropped.
fn was_signed_for(piece: Piece, units: Count, versions: [Version]) -> Bool {
  units == 0 or versions.any(version => piece.needed_units(version.answers) >= units)
}

// Records that this many units of the piece are now completed in all.
pub fn Estimate.complete(edit self, at: Size, units: Count) {
  require at < @pieces.size, @pieces[at].completed < units <= @signed_units(at)

  claim @pieces[at].completed == units
  claim every other, piece in old @pieces { other == at or identical(@pieces[other], piece) }

  @pieces[at].completed = units
}
