// What's printed for one cam: a page to make it from, and its radii for a spreadsheet or a machine.
// Angles here are the cam's own, and run clockwise from its mark, as they do on the screen.
import markup
import ./lever { Lever }
import ./profile { Profile }
import ./roller { Spot }
import ./shaft { Shaft }
import ./stretches
import ./timing
import ./units { brief, full_turn }

// The page is in millimeters. For a cam up to 84 mm across, it fits on A4 or US Letter.
const least_width = 210.0
const least_drawing_height = 104.0
const margin = 14.0
const heading_height = 32.0
const room_for_angles = 10.0
const row_height = 3.3
const column_width = 17.0
const table_columns = 10
const table_rows = full_turn / table_columns

// The heading's sizes, and its places below the top margin.
const title_size = 5
const line_height = 3
const warnings_y = 11
const bar_top = 15
const bar_depth = 2
const bar_length = 50
const caption_gap = 3

const csv_header = "degrees,radius_mm,lift_mm,is_measured,roller_can_follow\n"
const bar_caption = "Print at 100%, and check that this bar is 50 mm long."

// These two tell a file that was printed earlier from any other, so that only it is replaced.
pub fn is_own_csv(file: [u8]) -> Bool { file.starts_with(csv_header) }

pub fn is_own_svg(file: [u8]) -> Bool {
  first_tag = file.cut('>').0
  first_tag.starts_with(`<svg xmlns="http://www.w3.org/2000/svg" width="`)
    and first_tag.ends_with(`" font-family="monospace" font-size="2.8"`)
    and file.contains(bar_caption)
}

pub fn csv(profile: Profile) -> Text {
  var text = "{csv_header}"
  for at in 0..full_turn {
    is_measured = profile.cam.points[at] is :measured(_)
    text.add(
      "{at},{profile.outline.radius(at)},{profile.lift(at)},{is_measured},{not profile.is_too_tight(at)}\n"
    )
  }

  text
}

// `is_own_svg` knows a page by how its first tag starts and ends, and by `bar_caption`. If you
// change either, it has to go on accepting the old ones too, or pages from before can't be printed
// over.
pub fn svg(shaft: Shaft, index: Size) -> Text {
  profile = shaft.levers[index].profile
  across = 2.0 * (F64(profile.outline.largest_radius()) + room_for_angles)
  drawing_height = max(across, least_drawing_height)
  table_top = heading_height + drawing_height + 5.0
  width = mm(max(across + 2.0 * margin, least_width))
  height = mm(table_top + F64(table_rows + 1) * row_height + margin)
  center = "{mm(max(across / 2.0 + margin, least_width / 2.0))} {mm(heading_height + drawing_height / 2.0)}"
  page: Html = """
    <svg xmlns="http://www.w3.org/2000/svg" width="{width}mm" height="{height}mm" viewBox="0 0 {width} {height}" font-family="monospace" font-size="2.8">
    <rect width="100%" height="100%" fill="white"></rect>
    <g transform="translate({mm(margin)} {mm(margin)})">{heading(shaft.levers[index], Warnings.of(shaft, index))}</g>
    <g transform="translate({center})">{drawing(profile)}</g>
    <g transform="translate({mm(margin)} {mm(table_top)})">{radii_table(profile)}</g>
    </svg>
    """
  page.xml() + "\n"
}

fn mm(length: F64) -> Text { length.to_fixed(4) }

// The heading's two lines of warnings, either of which may be empty. `doubt` is about a base
// radius, and has a line of its own because three warnings are wider than the page.
type Warnings { troubles: Text, doubt: Text }

fn Warnings.of(shaft: Shaft, index: Size) -> Warnings {
  lever = shaft.levers[index]
  pairs = timing.pairs(shaft).filter(pair => pair.involves(index))
  var troubles = List<Text>()
  if not stretches.find(at => lever.is_too_tight(at)).is_empty() {
    troubles.push("The roller can't follow the stretches marked !.")
  }

  if pairs.any(pair => pair.has_conflict()) {
    troubles.push("This lever's timing conflicts with another's.")
  }

  doubt = if lever.is_in_doubt() {
    "This lever's lowest lift is {lever.profile.lowest_lift()} mm, so its timing is in doubt. Check its base radius."
  } else if pairs.any(pair => pair.is_in_doubt(shaft) and pair.rule(shaft) is not :independent) {
    "This lever's timing can't be checked yet, since another lever's base radius is in doubt."
  } else {
    ""
  }

  Warnings { troubles: troubles.join(" "), doubt }
}

// The page has no height to spare, so the warnings and the bar stay where they are, and a second
// line of settings moves the title up.
fn heading(lever: Lever, warnings: Warnings) -> Html {
  lines = settings_lines(lever)
  settings_y = warnings_y - line_height * lines.size
  var settings = List<Html>()
  for row, line in lines {
    settings.push(heading_line(settings_y + line_height * row, line))
  }

  """
    <text y="{settings_y - title_size}" font-size="{title_size}" font-weight="bold">{lever.name}</text>
    {settings}
    <text y="{warnings_y}" fill="#c00" font-weight="bold">{warnings.troubles}</text>
    <text y="{warnings_y + line_height}" fill="#c00" font-weight="bold">{warnings.doubt}</text>
    <path d="M0 {bar_top}v{bar_depth}h{bar_length}v-{bar_depth}" fill="none" stroke="black" stroke-width="0.15"></path>
    <text x="{bar_length + caption_gap}" y="{bar_top + bar_depth}">{bar_caption}</text>
    """
}

fn heading_line(y: Int, text: Str) -> Html {
  """
    <text y="{y}">{text}</text>
    """
}

fn settings_lines(lever: Lever) -> List<Text> {
  cam = lever.profile.cam
  sizes = "Base radius {brief(cam.base)} mm. Roller {brief(cam.roller)} mm across."
  arm = cam.linkage.arm
    else return ["{sizes} 0° is under the roller with the shaft at {lever.phase}°."]

  [
    "{sizes} 0° is at the top with the shaft at {lever.phase}°.",
    "Pivot {brief(arm.pivot)} mm from the center, on the {cam.linkage.side.name}. Arm {brief(arm.length)} mm. At zero lift the roller is at the top.",
  ]
}

// The page's y runs downward, and the cam's mark is at the top.
fn on_page(spot: Spot) -> (Text, Text) { (mm(spot.position().y), mm(-spot.position().x)) }

fn drawing(profile: Profile) -> Html {
  corners = profile.outline.corners()
  points = corners.map(on_page).map(((x, y)) => "{x},{y}").join(" ")
  largest = F64(profile.outline.largest_radius())
  var highlights = List<Html>(), measured = List<Html>()
  for at in 0..full_turn {
    (x, y) = on_page(corners[at])
    if profile.is_too_tight(at) {
      highlights.push("<circle cx='{x}' cy='{y}' r='0.6'></circle>")
    }

    if profile.cam.points[at] is :measured(_) { measured.push(measured_tick(at, largest)) }
  }

  """
    <g fill="#f99">{highlights}</g>
    {protractor(largest)}
    <g fill="none" stroke="black" stroke-width="0.1">
    <path d="M-3 0h6M0 -3v6"></path>
    <polygon points="{points}"></polygon>
    {measured}
    </g>
    """
}

// It's outside the cam's largest radius, so it clears even a wall beside its point. It points at
// the center, so a run of them makes a comb, and not a second line along the edge.
fn measured_tick(at: Int, largest: F64) -> Html {
  (x1, y1) = on_page(Spot { angle: F64(at), distance: largest + 1.0 })
  (x2, y2) = on_page(Spot { angle: F64(at), distance: largest + 3.0 })
  "<line x1='{x1}' y1='{y1}' x2='{x2}' y2='{y2}' stroke='blue' stroke-width='0.2'></line>"
}

fn protractor(radius: F64) -> List<Html> {
  var marks = List<Html>()
  for at in 0..full_turn by 10 {
    (x1, y1) = on_page(Spot { angle: F64(at), distance: radius + 1.5 })
    (x2, y2) = on_page(Spot { angle: F64(at), distance: radius + 3.0 })
    marks.push("<path d='M{x1} {y1}L{x2} {y2}' stroke='gray' stroke-width='0.1'></path>")

    // A small cam has room for fewer labels.
    if at % (if radius < 10.0 { 90 } else { 30 }) == 0 {
      (x, y) = on_page(Spot { angle: F64(at), distance: radius + 7.0 })
      marks.push("<text x='{x}' y='{y}' dy='1' text-anchor='middle'>{at}°</text>")
    }
  }

  marks
}

// Each row has ten degrees.
fn radii_table(profile: Profile) -> Html {
  var cells = List<Html>()
  for column in 0..table_columns { cells.push(cell(column + 1, 1, "+{column}°")) }
  for at in 0..full_turn {
    (column, row) = (at % table_columns + 1, at / table_columns + 2)
    if column == 1 { cells.push(cell(0, row, "{at}°")) }
    measured = if profile.cam.points[at] is :measured(_) { "*" } else { "" }
    tight = if profile.is_too_tight(at) { "!" } else { "" }
    cells.push(cell(column, row, "{profile.outline.radius(at)}{measured}{tight}"))
  }

  """
    <text font-weight="bold">Radii in mm, clockwise from 0°. Measured points have a bold blue tick outside the cam, and a * below.</text>
    {cells}
    """
}

// The first column only holds an angle, so it's narrower.
fn cell(column: Int, row: Int, text: Str) -> Html {
  x = max(F64(column) * column_width - 6.0, 0.0)
  "<text x='{mm(x)}' y='{mm(F64(row) * row_height + 1.0)}'>{text}</text>"
}
