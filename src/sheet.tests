import vectors { Vec2, vec2 }
import ./cam { Point }
import ./helpers/cams { degrees, measured, pivoted, random_shaft, shaft_with, shaft_with_doubts }
import ./helpers/read_back { between, number, printed_corners }
import ./lever { Settings }
import ./linkage { Arm, Linkage }
import ./shaft { Rule }
import ./units { Degree, Mm, Radius, wrap }

// This cam's name has to be escaped, and it's mounted at an angle.
const carry = Settings { name: "Tens & <carry>", phase: 40 }

fn page_of_circle(radius: Radius) -> Text { svg(shaft_with([(0, :edge(radius))], carry), 0) }

// Returns what follows each use of `start`.
fn pieces(page: Str, start: Str) -> List<Text> {
  page.split_text(start).list()[1..].map(piece => "{piece}")
}

// Returns the number in the first attribute that has this name.
fn attribute(element: Str, name: Str) -> F64 {
  number(between(" {element}".replace("'", `"`), " {name}=\"", `"`))
}

fn is_at(x: F64, y: F64, angle: Int, radius: F64) -> Bool {
  x.is_near(radius * F64(angle).to_radians().sin(), 0.0001)
    and y.is_near(-radius * F64(angle).to_radians().cos(), 0.0001)
}

// The page, at its true size

test "the outline is printed closed, clockwise, at its true size and on the page" (
  points: List<(Degree, Point)>,
) {
  shaft = shaft_with(points.first_items(8), carry)
  (page, outline) = (svg(shaft, 0), shaft.levers[0].profile.outline)

  // One unit of the drawing is a millimeter of paper.
  (width, height) = (between(page, ` width="`, `mm"`), between(page, ` height="`, `mm"`))
  expect between(page, `viewBox="`, `"`) == "0 0 {width} {height}" and not page.contains("scale(")

  center = page.split_text("translate(").list()[2].cut(')').0.words().list()
  corners = printed_corners(page)
  expect corners.size == 361 and corners[360] == corners[0]
  for at, corner in corners {
    expect is_at(corner.x, corner.y, at, F64(outline.radius(at)))
    expect 0.0 < number(center[0]) + corner.x < number(width)
      and 0.0 < number(center[1]) + corner.y < number(height)
  }
}

test "the outline is a fine black line, to cut to" {
  group =
    page_of_circle(20).cut_text("<polygon").0.split_text("<g ").last() else panic("it has one")
  expect group.starts_with(`fill="none" stroke="black" stroke-width="0.1">`)
  expect not group.contains("</g>")
}

test "the bar is as long as the page says, and nothing on the page is scaled" {
  page = page_of_circle(each(Radius(1), Radius(42), Radius(500)))
  heading = pieces(page, "<g transform")[0]

  // The path goes down, across and up again.
  bar = between(heading, `<path d="M0 `, `"`)
  expect between(bar, "h", "v") == "50" and heading.contains("this bar is 50 mm long")

  expect pieces(page, "viewBox").size == 1 and not page.contains("style")
  for transform in pieces(page, "transform=") {
    expect transform.starts_with(`"translate(`) and between(transform, ")", ">") == `"`
  }
}

test "a cam that's 84 mm across fits on both A4 and US Letter" {
  page = page_of_circle(42)
  expect number(between(page, ` width="`, `mm"`)) <= 210.0
  expect number(between(page, ` height="`, `mm"`)) <= 279.4
}

test "the shaft's center and the angles are marked where the outline has them" (seed: u64) {
  shaft = random_shaft(seed)
  drawing = pieces(svg(shaft, 0), "<g transform")[1]
  expect drawing.contains(`<path d="M-3 0h6M0 -3v6">`)

  radius = F64(shaft.levers[0].profile.outline.largest_radius())
  (labels, ticks) = (pieces(drawing, "<text"), pieces(drawing.replace("'", `"`), `<path d="M`))
  expect labels.size == 12 and ticks.size == 37
  for index, label in labels {
    expect between(label, ">", "<") == "{index * 30}°"
    expect is_at(attribute(label, "x"), attribute(label, "y"), index * 30, radius + 7.0)
  }

  for index, tick in ticks[..36] {
    (x, y) = tick.cut('L').0.cut(' ')
    expect is_at(number(x), number(y), index * 10, radius + 1.5)
  }
}

test "a drawing that only quotes the page isn't taken for it" {
  expect is_own_svg(page_of_circle(20))
  expect not is_own_svg(`<svg xmlns="http://www.w3.org/2000/svg" width="9mm">` + bar_caption)
}

// The tables of radii

test "both tables have every radius, in order" (points: List<(Degree, Point)>) {
  shaft = shaft_with(points.first_items(8), carry)
  profile = shaft.levers[0].profile
  (page, spreadsheet) = (svg(shaft, 0), csv(profile))
  cells = between(page, "+9°", "</g>").split_text("</text>").filter_map(cell => cell.cut('>').1)
  rows = spreadsheet.lines()
  expect cells.size == 396 and rows.size == 361
  for at in 0..full_turn {
    cell = cells[at / 10 * 11 + at % 10 + 1]
    expect cells[at / 10 * 11] == "{at / 10 * 10}°"
    expect cell.trim_suffix("!").trim_suffix("*") == "{profile.outline.radius(at)}"
    expect cell.contains("*") == (profile.cam.points[at] is :measured(_))
    expect cell.contains("!") == profile.is_too_tight(at)
    expect rows[at + 1].starts_with("{at},{profile.outline.radius(at)},{profile.lift(at)},")
  }
}

test "each radius is in the row and the column of its angle, below the cam and on the page" {
  radius = each(Radius(1), Radius(42), Radius(500))
  page = page_of_circle(radius)
  groups = pieces(page, `<g transform="translate(`)
  [center, top] =
    groups[1..].map(group => number(between(group, " ", ")"))) else panic("there are three")
  expect center - F64(radius) > 32.0 and center + F64(radius) < top

  // After the title come the ten headings, and then the rows.
  texts = pieces(groups[2], "<text")
  cells = texts[1..].map(cell => (attribute(cell, "x"), attribute(cell, "y")))
  (headings, rows) = (cells[..10], cells[10..].chunks(11).list())
  for column in 0..10 { expect between(texts[column + 1], ">", "<") == "+{column}°" }
  for column in 1..10 { expect headings[column].0 - headings[column - 1].0 >= 16.0 }
  for index, row in rows {
    expect row[1..].map(cell => cell.0) == headings.map(cell => cell.0)
    expect row.all(cell => cell.1 == row[0].1)
    expect row[0].1 - (if index == 0 { headings[0].1 } else { rows[index - 1][0].1 }) >= 2.8
    expect top + row[0].1 < number(between(page, ` height="`, `mm"`))
  }
}

// The marks of measurements and highlights

// All the ink of a mark is within `spread` of the line from `start` to `end`.
data Mark { start: Vec2<F64>, end: Vec2<F64>, spread: F64 }

fn place(element: Str, x: Str, y: Str) -> Vec2<F64> {
  vec2(attribute(element, x), attribute(element, y))
}

// Returns whatever is drawn after the outline.
fn marks_on(page: Str) -> List<Mark> {
  elements = pieces(between(page, "</polygon>", "<g transform"), "<")
  elements.filter(element => not element.starts_with("/")).map(element => {
    (start, end) = (place(element, "x1", "y1"), place(element, "x2", "y2"))
    Mark { start, end, spread: attribute(element, "stroke-width") / 2.0 }
  })
}

fn distance_to_side(point: Vec2<F64>, start: Vec2<F64>, end: Vec2<F64>) -> F64 {
  along = ((point - start).dot(end - start) / (end - start).length_squared()).clamp(0.0, 1.0)
  (point - start - (end - start).scale(along)).length()
}

// Checks that the page has one mark on each of these angles, well clear of the outline's ink.
fn expect_clear_marks(page: Str, angles: [Int]) {
  (corners, marks) = (printed_corners(page), marks_on(page))
  expect marks.size == angles.size
  for index, mark in marks {
    // No part of the mark is more than an eighth of its length from one of these five places.
    slack = (mark.end - mark.start).length() / 8.0
    for step in 0..=4 {
      point = mark.start + (mark.end - mark.start).scale(F64(step) / 4.0)
      expect point.length() > 0.0 and is_at(point.x, point.y, angles[index], point.length())
      nearest =
        List.filled_by(360, at => distance_to_side(point, corners[at], corners[at + 1])).min()
      expect (nearest else panic("there are 360")) - slack - mark.spread - 0.05 >= 0.5
    }
  }
}

fn measured_angles(profile: Profile) -> List<Int> {
  List.filled_by(360, at => at).filter(at => profile.cam.points[at] is :measured(_))
}

// Checks that there's a circle on the outline wherever it's too tight, and nowhere else.
fn expect_highlights(page: Str, profile: Profile) {
  circles = pieces(between(page, `<g fill="#f99">`, "</g>"), "<circle")
  tight = degrees.filter(at => profile.is_too_tight(at))
  expect circles.size == tight.size
  for index, at in tight {
    center = place(circles[index], "cx", "cy")
    expect is_at(center.x, center.y, at, F64(profile.outline.radius(at)))
  }
}

test "the page and the spreadsheet mark what's measured and what's too tight" (seed: u64) {
  shaft = random_shaft(seed, cams: 2)
  (page, profile) = (svg(shaft, 1), shaft.levers[1].profile)
  expect_highlights(page, profile)
  expect_clear_marks(page, measured_angles(profile))

  rows = csv(profile).lines().map(line => "{line}")
  expect rows[0] == "degrees,radius_mm,lift_mm,is_measured,roller_can_follow"
  for at, point in profile.cam.points {
    expect rows[at + 1].ends_with(",{point is :measured(_)},{not profile.is_too_tight(at)}")
  }
}

test "close measurements, and those beside a wall, are marked clear of the line to cut to" {
  measurements: List<(Degree, Mm)> = each(List.filled_by(91, at => (Degree(at), Mm(20))), [
    (0, 20),
    (90, 20),
    (91, 30),
    (180, 30),
    (270, 20),
  ])
  page = svg(shaft_with(measured(measurements)), 0)
  expect_clear_marks(page, measurements.map(((at, _)) => Int(at)))
  expect page.count("0*") == measurements.size
}

test "on any cam, each measurement is marked on its angle, clear of the outline and on the page" (
  points: List<(Degree, Point)>,
  run: List<Radius>,
  first: Degree,
) {
  // Measurements on neighboring degrees give the closest marks, and the steepest walls.
  var crowded = copy points.first_items(8)
  for step, radius in run.first_items(8) { crowded.push((wrap(first + step), :measured(radius))) }

  shaft = shaft_with(crowded, carry)
  (page, lever) = (svg(shaft, 0), shaft.levers[0])
  expect_clear_marks(page, measured_angles(lever.profile))

  // The angles around the drawing are on the page, and start further out than this.
  for mark in marks_on(page) {
    farthest = max(mark.start.length(), mark.end.length()) + mark.spread
    expect farthest <= F64(lever.profile.outline.largest_radius()) + 3.5
  }
}

test "the page says how measurements are marked, within its width" {
  page = svg(shaft_with(measured([(0, 20)])), 0)
  caption = between(pieces(pieces(page, "<g transform")[2], "<text")[0], ">", "<")
  expect caption.contains("blue tick") and between(page, "<line", ">").contains("blue")
  expect F64(caption.char_count()) * 2.8 * 0.61 <= 210.0 - 2.0 * 14.0
}

// The heading and its warnings

const conflict_warning = "This lever's timing conflicts with another's."

// Returns the page's warnings, as they read.
fn warnings_on(page: Str) -> Text {
  lines = pieces(page, `fill="#c00"`).map(line => between(line, ">", "<"))
  lines.filter(line => not line.is_empty()).join(" ").replace("&#39;", "'")
}

fn expect_heading_fits(heading: Str) {
  // A letter of a monospace font is a little over 0.6 of its size wide.
  (above_bar, bar) = heading.cut_text(`<path d="M0 `)
  lines = pieces(above_bar, "<text")
  expect 14.0 + attribute(lines[0], "y") - 5.0 >= 9.0
  for index in 1..lines.size {
    expect F64(between(lines[index], ">", "<").char_count()) * 2.8 * 0.61 <= 210.0 - 2.0 * 14.0
    expect attribute(lines[index], "y") - attribute(lines[index - 1], "y") >= 2.8
    expect attribute(lines[index], "y") + 0.7 < number(bar?.cut('v').0)
  }
}

test "the heading has this cam's settings, and warns only of its own conflicts" {
  var shaft = shaft_with([(0, :lift(1))], carry)
  shaft.add(Settings { name: "Idle", base: 15.5, roller: 6, phase: 275 })
  shaft.add(Settings { name: "Lock" })
  shaft.redraw(2, [:place(0, :lift(1))])
  page = svg(shaft, 1)
  expect page.contains(">Idle<")
    and page.contains(
      "Base radius 15.5 mm. Roller 6 mm across. 0° is under the roller with the shaft at 275°."
    )
  expect [0, 1, 2].map(index => svg(shaft, index).contains("conflicts")) == [true, false, true]
}

test "the page warns of what's still wrong" {
  var shaft = shaft_with([(0, :edge(21))], carry)
  expect svg(shaft, 0).contains("Tens &amp; &lt;carry&gt;")
  expect not svg(shaft, 0).contains("stretches") and not svg(shaft, 0).contains("conflicts")

  shaft.redraw(0, [:place(1, :edge(19)), :place(2, :edge(21))])
  shaft.add(Settings { name: "Lock" })
  shaft.redraw(1, [:place(0, :lift(1))])
  expect svg(shaft, 0).contains("stretches marked !") and svg(shaft, 0).contains("conflicts")
}

test "a cam's page warns just if its own lever is in doubt" (seed: u64) {
  (shaft, doubts) = shaft_with_doubts(seed)
  for index, doubt in doubts {
    page = svg(shaft, index)
    expect page.contains("Check its base radius") == (doubt is not none)
    if doubt is some(lowest) { expect page.contains("lowest lift is {lowest} mm") }
  }
}

test "a page warns that its timing can't be checked while the other lever is in doubt" {
  var shaft = shaft_with(measured([(0, 20), (60, 20), (90, 24), (120, 20)]))
  shaft.add(Settings { name: "Cam 2" })
  shaft.redraw(1, [
    :place(0, :measured(12)),
    :place(60, :measured(12)),
    :place(90, :measured(15)),
    :place(120, :measured(12)),
  ])
  expect warnings_on(svg(shaft, 0)).contains("timing can't be checked yet")
  expect warnings_on(svg(shaft, 1))
    == "This lever's lowest lift is -8.000 mm, so its timing is in doubt. Check its base radius."

  shaft.set_rule(0, 1, :independent)
  expect warnings_on(svg(shaft, 0)) == ""

  shaft.set_rule(0, 1, :apart)
  shaft.configure(1, Settings { name: "Cam 2", base: 12 })
  for index in 0..2 { expect warnings_on(svg(shaft, index)) == conflict_warning }
}

test "a page is silent about timing only if mending the base radii would show no conflict" (
  seed: u64,
  rules: [Rule; 3],
) {
  (found, doubts) = shaft_with_doubts(seed)
  var shaft = copy found
  for second in 0..doubts.size {
    for first in 0..second { shaft.set_rule(first, second, rules[first + second - 1]) }
  }

  var mended = copy shaft
  for index, doubt in doubts {
    settings = shaft.levers[index].settings()
    if doubt is some(lowest) {
      mended.configure(index, Settings { ..settings, base: settings.base + lowest })
    }
  }

  for index, own_doubt in doubts {
    warnings = warnings_on(svg(shaft, index))
    if timing.pairs(mended).any(pair => pair.involves(index) and pair.has_conflict()) {
      expect warnings.contains("timing")
    }

    // Nor does it warn needlessly, or twice.
    depends_on_doubt = List.filled_by(doubts.size, other => other).any(other => {
      other != index
        and doubts[other] is not none
        and shaft.rules[max(index, other)][min(index, other)] is not :independent
    })

    expect warnings.contains("can't be checked yet") == (own_doubt is none and depends_on_doubt)
  }
}

test "all three warnings fit on the page, clear of the other lines and the bar" {
  var shaft = shaft_with([(0, :edge(21)), (1, :edge(19)), (2, :edge(21))], carry)
  arm: Arm? = each(none, Arm { pivot: 1999.125, length: 1998.125 })
  shaft.configure(0, Settings { name: "Carry", base: 500, linkage: Linkage { arm } })
  shaft.add(Settings { name: "Lock" })
  shaft.redraw(1, [:place(0, :lift(1))])
  shaft.set_rule(0, 1, :second_within_first)
  heading = pieces(svg(shaft, 0), "<g transform")[0]
  for warning in ["stretches marked !", "conflicts", "base radius"] {
    expect heading.contains(warning)
  }

  expect heading.contains("Pivot") == (arm is not none)
  expect_heading_fits(heading)
}

test "the warning of another lever's doubt fits on the page with the other two" {
  var shaft = shaft_with(measured([(0, 20), (90, 20), (94, 26), (180, 26), (270, 20)]))
  shaft.configure(0, Settings { name: "Cam 1", linkage: pivoted(:right) })
  shaft.add(Settings { name: "Cam 2" })
  shaft.redraw(1, [:place(90, :lift(0)), :place(150, :lift(3)), :place(210, :lift(0))])
  shaft.add(Settings { name: "Cam 3" })
  shaft.redraw(2, [:place(0, :measured(12))])
  page = svg(shaft, 0)
  for warning in ["roller can't follow", conflict_warning, "timing can't be checked yet"] {
    expect warnings_on(page).contains(warning)
  }

  expect_heading_fits(pieces(page, "<g transform")[0])
}
