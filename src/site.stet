// The owner's settings, which are read from a JSON file at startup.
import json { Json }
import ./permits { Permits }
import ./renaming { Formerly }
import ./sources { Origin }

type Positive = Int where it >= 1
type Several = Int where it >= 2
type Percent = Int where 1 <= it <= 100

// The evidence that a source needs. No setting lets one browser or one front be enough.
pub data Bar is Json {
  browsers: Several = 20,  // How many have to report it on one page, through one front.
  percent: Percent = 10,   // What share that has to be of the browsers which that front saw there.
  fronts: Several = 2,     // How many fronts have to find that, each in its own reports.
}

// The quotas are for one day (in UTC), and count rows, each of which holds all the repeats of one
// report. A sender who reaches one is refused, so a flood never pushes out anyone else's reports.
pub data Retention is Json {
  days: Positive = 7,  // Today counts as one.
  rows_per_front: Positive = 50_000,
  rows_per_browser: Positive = 500,
}

pub data Site is Json {
  origin: Origin,  // What 'self' means in a policy.
  permits: Permits = Permits {},
  bar: Bar = Bar {},
  retention: Retention = Retention {},
  formerly: Formerly = Formerly(),
} where origin.protocol is :https, "the origin must be on HTTPS"
