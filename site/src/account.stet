// Totals of one side's points and swings, by the kind of points that they came from.
import ./game { Kind, Side }
import ./story { Story }

pub data Tally { play: Int = 0, hand: Int = 0, crib: Int = 0 }

pub fn Tally.of(self, kind: Kind) -> Int {
  match kind {
    :play => @play
    :hand => @hand
    :crib => @crib
  }
}

pub fn Tally.total(self) -> Int { @play + @hand + @crib }

pub fn Tally.add(edit self, kind: Kind, amount: Int) {
  match kind {
    :play => @play += amount
    :hand => @hand += amount
    :crib => @crib += amount
  }
}

fn Tally.plus(self, other: Tally) -> Tally {
  Tally { play: @play + other.play, hand: @hand + other.hand, crib: @crib + other.crib }
}

pub data Account {
  points: Tally = Tally {},  // What the side pegged.
  own: Tally = Tally {},     // What its own counts did to its chance.
  theirs: Tally = Tally {},  // What its opponents' counts did to its chance.
}

pub fn Account.swing(self, kind: Kind) -> Int { @own.of(kind) + @theirs.of(kind) }

pub fn Account.swings(self) -> Tally { @own.plus(@theirs) }

pub fn Account.net(self) -> Int { @own.total() + @theirs.total() }

pub fn Account.plus(self, other: Account) -> Account {
  Account {
    points: @points.plus(other.points),
    own: @own.plus(other.own),
    theirs: @theirs.plus(other.theirs),
  }
}

// What one player's counts of one kind did to a side's chance.
pub spec fn swings(
  story: Story,
  side: Side,
  scorer: Side,
  kind: Kind,
  from: Size,
  to: Size,
) -> Int {
  range_list(from, to).sum(n => {
    count = story.race.counts[n]
    if count.side == scorer and count.part.kind == kind { story.swing(side, n) } else { 0 }
  })
}

// How far a side's peg was moved by one kind of points.
pub spec fn holes(story: Story, side: Side, kind: Kind, from: Size, to: Size) -> Int {
  range_list(from, to).sum(n => {
    moved = story.race.scores[n + 1].of(side) - story.race.scores[n].of(side)
    if story.race.counts[n].part.kind == kind { moved } else { 0 }
  })
}

// Totals the counts from place `from`, up to but not including place `to`.
pub fn account_of(story: Story, side: Side, from: Size, to: Size) -> Account {
  require from <= to <= story.size()
  claim result.net() == story.chance(side, to) - story.chance(side, from)
  claim result.points.total() == story.race.scores[to].of(side) - story.race.scores[from].of(side)
  claim every kind: Kind { result.points.of(kind) == holes(story, side, kind, from, to) }
  claim every kind: Kind {
    result.own.of(kind) == swings(story, side, side, kind, from, to)
      and result.theirs.of(kind) == swings(story, side, side.other(), kind, from, to)
  }

  var account = Account {}
  for place in from..to {
    invariant account.net() == story.chance(side, place) - story.chance(side, from)
    invariant account.points.total()
      == story.race.scores[place].of(side) - story.race.scores[from].of(side)
    invariant every kind: Kind {
      account.points.of(kind) == holes(story, side, kind, from, place)
    }

    invariant every kind: Kind {
      account.own.of(kind) == swings(story, side, side, kind, from, place)
    }

    invariant every kind: Kind {
      account.theirs.of(kind) == swings(story, side, side.other(), kind, from, place)
    }

    count = story.race.counts[place]
    if count.side == side {
      account.points.add(count.part.kind, story.race.pegged(place))
      account.own.add(count.part.kind, story.swing(side, place))
    } else {
      account.theirs.add(count.part.kind, story.swing(side, place))
    }
  }

  account
}

// A finished game's swings take its winner from the opening chance to certainty, and take as much
// from the loser. The winner's points come to the target exactly, and the loser's to less.
pub proof fn swings_account_for_a_win(story: Story, winner: Side) {
  require story.race.winner() == some(winner)

  spec won = account_of(story, winner, 0, story.size())
  spec lost = account_of(story, winner.other(), 0, story.size())
  claim story.chance(winner, 0) + won.net() == 1000
  claim won.net() + lost.net() == 0
  claim won.points.total() == story.race.target and lost.points.total() < story.race.target
}
