// The league that the page is showing, and all that's worked out from it.
import json { Json }
import storage
import ./league { League }
import ./reading
import ./records { Records }
import ./sample { sample_league }
import ./trace { stories_of }

// The sample stands in until a league has been saved.
data Saved is Json { league: League? = none }

live saved = storage.slot("league", Saved {}, on.outside_change: reading.start_over())

pub live league = @saved.value.league else sample_league
pub live teams = @league.teams()
pub live records = Records(@league.games)
pub live stories = stories_of(@league, @records)
