// What's kept in the browser.
import json { Json }
import ./league { League }
import ./sample { sample_league }

// The sample stands in until a league has been saved. It's still the sample after it's been edited.
pub data Saved is Json { league: League? = none, is_sample: Bool = false }

pub fn Saved.change<R>(edit self, make_change: fn(edit League) -> R) -> R {
  claim @league is not none
  claim @is_sample == (old @is_sample or old @league is none)

  if @league is none { @is_sample = true }
  var league = @league.take() else sample_league
  answer = make_change(edit league)
  @league = league
  answer
}
