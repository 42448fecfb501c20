// What the tests of frames.csv share.
import ./plan { parse }

pub const heading = "file,exposure,dx,dy\n"

pub const one_light = "file,exposure,dx,dy,kind\na,1,0,0,light\n"

pub fn problem(text: Str) -> Text {
  _ = parse(text) catch e { return e.message }
  "none"
}
