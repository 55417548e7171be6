// Adds small, fixed errors to made-up stops, so that a test can give the exact figures that result.
import ../made_up { moved }
import ../pose { Pose }
import ../trial { Stop }

// Each stop has three digits. The first two are 0 to 4, for -1 mm to 1 mm along and across, and the
// last is 0 to 2, for -0.1° to 0.1°. They were drawn once, at random.
pub const short_draw = """
  142 122 340 401 240 132 431 112 141 000 401 021 432 332 430 200 130 232 232 341 441 411 022 122
  440 141 200 330 201 101 330 042 032 422 240 020 002 400 322 212
  """

pub const long_draw = """
  211 002 022 040 001 300 041 040 140 441 010 411 312 041 410 442 120 402 040 341 232 321 112 102
  241 231 400 430 211 302 042 222 241 430 021 002 242 322 320 320 401 011 111 330 131 420 341 322
  310 010 110 340 220 132 242 212 442 032 431 330 330 100 310 240 002 140 240 012 312 222 230 031
  331 010 221 140 141 140 422 022 211 142 422 140 132 112 322 001 320 421 220 100 311 132 401 202
  032 130 320 331 010 100 432 142 320 440 002 042 130 101 122 141 241 102 232 441 412 142 030 400
  """

pub fn jittered(stops: [Stop], draw: Str = long_draw) -> List<Stop> {
  errors = draw.words().map(word => {
    [forward, left, turn] =
      word.bytes.map(digit => Int(digit - '0')) else panic("it has three digits")
    Pose { forward: 500 * (forward - 2), left: 500 * (left - 2), turn: 100 * (turn - 1) }
  })

  List.filled_by(stops.size, at => moved(stops[at], errors[at]))
}

// Each pairing's stops take these errors in turn. Any four in a row add up to nothing.
const wobble = [
  Pose { forward: 1000, turn: 100 },
  Pose { forward: -1000, turn: -100 },
  Pose { left: 1000, turn: -100 },
  Pose { left: -1000, turn: 100 },
]

pub fn wobbled(stops: [Stop]) -> List<Stop> {
  stops
    .chunks_by(stop => (stop.robot[..], stop.dock[..]))
    .list()
    .flat_map(own => List.filled_by(own.size, at => moved(own[at], wobble[at % 4])))
}
