// Where the reader is in the trace.
import ./books
import ./frame { Frame }
import ./trace { Trace }

pub live trace = Trace(books.stories, :home_sides)
pub live frame = Frame.between(0, @trace.length())
