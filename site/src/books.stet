// The league that the page is showing, and all that's worked out from it.
import ./records { Records }
import ./sample { sample_league }
import ./trace { stories_of }

pub live league = sample_league
pub live records = Records(@league.games)
pub live stories = stories_of(@league, @records)
