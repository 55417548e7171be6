import ./made_up { full_trial, stop }
import ./pose { shortest_turn }
import ./svg_text { card_of, words_of }
import ./trial { Stop }

const tolerance = Tolerance { forward: 10_000, left: 5000, turn: 1000 }

fn drawn(stops: [Stop]) -> Text { draw(Report.of(stops, tolerance)) }

test "the corrections are listed with the most useful first" {
  good = Pose {}
  stops = full_trial([good, Pose { forward: 12_000 }, good], [good, Pose { left: -6000 }], 2)
  words = words_of(drawn(stops))
  expect words.contains(
    "|1|Dock D2|6 mm left||4|0|2|Robot R2|12 mm back||2|0|How to read the plots|"
  )
}

test "the summary says how many failures the offsets don't explain" {
  stops = [1000, 12_000, 12_000, 12_000, 23_000].map(forward => stop("R1", "D1", forward))
  expect drawn(stops)
    .contains("4 failed. With every fitted offset taken away, 2 would have failed.")
}

test "an empty ranking says why" {
  expect drawn([stop("R1", "D1", 0)]).contains("No stop failed.")
  expect drawn([stop("R1", "D1", 11_000), stop("R1", "D1", -11_000)])
    .contains("None would have helped.")
}

test "each card counts its own stops" {
  picture = drawn([stop("R1", "D1", 0), stop("R1", "D2", 11_000), stop("R2", "D1", 0)])
  expect card_of(picture, "Robot R1").contains(">1 of 2 passed<")
  expect card_of(picture, "Robot R2").contains(">1 of 1 passed<")
  expect card_of(picture, "Dock D1").contains(">2 of 2 passed<")
  expect card_of(picture, "Dock D2").contains(">0 of 1 passed<")
  expect card_of(picture, "2 robots + 2 docks (with R1)").contains(">2 of 3 passed<")
}

test "a card states the offset, the scatter and the circle" {
  picture = drawn([stop("R1", "D1", 2990), stop("R1", "D1", 4000), stop("R1", "D1", 5010)])
  expect words_of(picture)
    .contains("|Offset|4 mm fwd|Scatter|σ 1 mm along, 0 mm across, 0°|Circle|1.1 mm radius|")
}

test "the cards say who is at fault" {
  good = Pose {}
  stops = full_trial([good, Pose { forward: 12_000 }], [good, Pose { left: -6000 }], 2)
  picture = drawn(stops + List.filled(3, stop("R9", "D9", 12_000)))
  expect card_of(picture, "Robot R2").contains("Robot at fault")
  expect card_of(picture, "Dock D2").contains("Dock at fault")
  expect card_of(picture, "R9 + D9").contains("can’t tell robot from dock")
  expect picture.count("at fault") == 2
}

test "a lone pair has one card" {
  picture = drawn([stop("R1", "D1", 0)])
  expect picture.count("class='target'") == 1 and picture.contains("<title>R1 + D1</title>")
}

test "a far stop that's in the fit only zooms out the plots that it's in" {
  picture = drawn([stop("R1", "D1", 0), stop("R2", "D2", 14_000), stop("R3", "D3", 2_000_000)])
  for title in ["R1 + D1", "R2 + D2"] {
    expect card_of(picture, title).contains("rings 5 mm")
    expect not card_of(picture, title).contains("zoomed out")
  }

  expect card_of(picture, "R3 + D3").contains("zoomed out")
}

// Returns what each card says of its scale.
fn scales(picture: Str) -> List<Text> {
  words_of(picture)
    .split('|')
    .filter(words => words.starts_with("rings ") or words == "zoomed out")
    .map(words => Text(words))
}

test "a wild stop or a far pairing changes no plot's scale, and the legend explains its pointer" {
  good = List.filled(4, Pose {})
  stops = full_trial(good, good, 3).filter(it => it.robot != "R2" or it.dock != "D3")
  count = each(1, 3)
  picture = drawn(stops + List.filled(count, stop("R2", "D3", -700_000)))
  expect picture.contains(if count == 1 { ": 1 wild stop." } else { ": 3 stops of 1 pairing" })
  expect scales(picture) == scales(drawn(stops))
  for title in ["Robot R2", "Dock D3", "4 robots + 4 docks (with R1)"] {
    expect card_of(picture, title).count("M0 125L") == count
    expect card_of(picture, title).contains(">350 mm radius<")
  }

  expect not card_of(picture, "Robot R1").contains("pointer")
  expect picture.contains("beyond the rim") and not drawn(stops).contains("beyond the rim")
}

test "a visitor's plot doesn't get a scattered trial's plots zoomed out" {
  stops = [-60_000, 20_000, 60_000].flat_map(at => [stop("R1", "D1", at), stop("R2", "D1", at)])
  picture = drawn(stops + [stop("R9", "D1", -2_000_000)])
  expect picture.contains(": 1 wild stop.")
  expect Set.of(scales(picture)) == Set.of(scales(drawn(stops)))
  expect card_of(picture, "Robot R9").contains("class='pointer'")
}

test "a long name keeps both of its ends" {
  picture = drawn([stop("AMR-NORTH-WAREHOUSE-0012", "CHARGING-STATION-0007", 0)])
  expect picture.contains(">AMR-NOR…SE-0012 + CHARGIN…ON-0007<")
}

test "two long names that differ in the middle can be told apart" {
  words = words_of(drawn([
    stop("Forklift-01-North-Hall", "Charger-01-North-Hall", 12_000),
    stop("Forklift-02-North-Hall", "Charger-02-North-Hall", -12_000),
  ]))
  expect words.contains("|1|Forklift-01-North-Hall + Charger-01-North-Hall|12 mm back|")
  expect words.contains("|2|Forklift-02-North-Hall + Charger-02-North-Hall|12 mm forward|")
}

test "no two cards have the same label, wherever their names differ" {
  (before, after) = ("x".repeat(each(0..40)), "y".repeat(each(0, 5, 10, 20, 40)))
  (one, two) = ("{before}1{after}", "{before}2{after}")
  stops = each(
    [stop(one, "D", 0), stop(two, "D", 0)],
    [stop("R", one, 0), stop("R", two, 0)],
    [stop(one, one, 0), stop(two, two, 0)],
  )

  labels =
    drawn(stops).lines().filter(line => line.contains("class='name")).map(line => words_of(line))
  expect labels.size >= 2 and Set.of(labels).size == labels.size
}

test "a name can't add markup" {
  picture = drawn([stop("<script>&\u{1}", "D1", 0)])
  expect picture.contains("&lt;script&gt;&amp;\u{fffd}") and not picture.contains("<script")
}

type Member = Int where 1 <= it <= 4
type Limit = Int where 1 <= it <= 180_000

// The farthest that two coordinates in a file can be apart, in micrometers.
type Miss = Int where -28_300_000_000_000 <= it <= 28_300_000_000_000
type AnyStop { robot: Member, dock: Member, forward: Miss, left: Miss, turn: i32 }

test "any trial can be drawn" (first: AnyStop, rest: List<AnyStop>, limits: (Limit, Limit, Limit)) {
  stops = ([first] + rest).map(it => Stop {
    robot: "R{it.robot}",
    dock: "D{it.dock}",
    pose: Pose { forward: it.forward, left: it.left, turn: shortest_turn(it.turn) },
  })

  picture = draw(Report.of(stops, Tolerance { forward: limits.0, left: limits.1, turn: limits.2 }))
  expect not picture.contains("NaN") and not picture.contains("Infinity")
}
