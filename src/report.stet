// Writes the table of corners, or the register of plots, as CSV.

import csv
import ./corners { Corner }
import ./outlines { Member, Outline }
import ./placing { Placement }
import ./polygons
import ./selection { Selection }

type TableColumn =
  | point
  | east
  | north
  | height
  | status
  | plot
  | corner
  | outline
  | repeats_line
  | line
  | units_line
  | station_line
  | reference_line
  | pole_line
  | correction_lines
  | message

table status(placement: Placement) -> Str {
  :placed(_)    => "placed"
  :shared(_, _) => "shared"
  :unplaced(_)  => "unplaced"
  :void         => "void"
}

fn or_blank<T: Shown>(value: T?) -> Text {
  if value is some(known) { "{known}" } else { "" }
}

fn table_cell(corner: Corner, member: Member?, column: TableColumn) -> Text {
  shot = corner.shot
  position = corner.placement.position()
  match column {
    :point => shot.point.value
    :east => or_blank(position?.east)
    :north => or_blank(position?.north)
    :height => or_blank(position?.height)
    :status => status(corner.placement)
    :plot => member?.plot else ""
    :corner => or_blank(member?.ordinal)
    :outline => member?.state.name else ""
    :repeats_line if corner.placement is :shared(_, line) => "{line}"
    :repeats_line => or_blank(corner.repeats_line)
    :line => "{shot.source.line}"
    :units_line | :station_line | :reference_line | :pole_line if shot.is_use() => ""
    :units_line => or_blank(shot.settings.units?.line)
    :station_line => or_blank(shot.settings.station?.line)
    :reference_line => or_blank(shot.settings.reference?.line)
    :pole_line => or_blank(shot.settings.pole?.line)
    :correction_lines => shot.correction_lines.map(line => "{line}").join(" ")
    :message => shot.source.text
  }
}

fn corner_row(corner: Corner, member: Member?) -> List<Text> {
  TableColumn.all.map(column => table_cell(corner, member, column))
}

fn table_header() -> List<Text> { TableColumn.all.map(column => Text(column.name)) }

spec fn csv_line(row: [Text]) -> [u8] { csv.format_row(row, row.size, ',') + "\n" }

// What's printed for the first `count` corners.
spec fn table_rows(found: [Corner], members: [Member?], shown: Selection, count: Int) -> [u8] {
  if count <= 0 { return [] }
  at = count - 1
  before = table_rows(found, members, shown, at)
  if found.get(at) is some(corner)
      and members.get(at) is some(member)
      and shown.has(corner.shot.source.line) {
    before + csv_line(corner_row(corner, member))
  } else {
    before
  }
}

// Cells aren't escaped for spreadsheets, since that would change a point number such as 007.
pub fn corner_table(found: [Corner], members: [Member?], shown: Selection) -> Text {
  // Every chosen line has its row, in order, and the choice has no say in what a row holds.
  claim result == csv_line(table_header()) + table_rows(found, members, shown, found.size)

  var text = ""
  csv.add_exact_row(edit text, table_header(), ',', :lf)
  for at, corner in found {
    invariant text == csv_line(table_header()) + table_rows(found, members, shown, at)

    if not shown.has(corner.shot.source.line) { continue }
    csv.add_exact_row(edit text, corner_row(corner, members[at]), ',', :lf)
  }

  text
}

// The largest areas don't fit in a Decimal.
fn with_places(units: i128, places: Int) -> Text {
  one = 10.pow(places)
  "{units / one}.{Int(units % one).zero_pad(places)}"
}

type RegisterColumn = plot | outline | area | perimeter | points | sides | line

// In hundredths of a square metre, and in millimetres.
data Measures { area: i128, sides: List<i128> }

fn measure(outline: Outline, found: [Corner]) -> Measures? {
  ring = try outline.shape(found)
  Measures { area: polygons.area(ring), sides: polygons.side_lengths(ring) }
}

// Gives none for a cell that's left blank.
fn register_cell(
  outline: Outline,
  found: [Corner],
  measures: Measures?,
  column: RegisterColumn,
) -> Text? {
  match column {
    :plot => outline.plot
    :outline => outline.state().name
    :area => with_places((try measures).area, 2)
    :perimeter => with_places((try measures).sides.sum(), 3)
    :points => outline.boundary.map(at => found[at].shot.point.value[..]).join(" ")
    :sides => (try measures).sides.map(length => with_places(length, 3)).join(" ")
    :line => "{outline.line}"
  }
}

fn register_row(outline: Outline, found: [Corner]) -> List<Text> {
  // Only a closed outline has an area, a perimeter or sides.
  claim result.size == RegisterColumn.all.size
  claim every at, column in RegisterColumn.all {
    if outline.state() is not :closed and column is :area | :perimeter | :sides { result[at] == "" }
  }

  measures = measure(outline, found)
  RegisterColumn.all.map(column => register_cell(outline, found, measures, column) else "")
}

fn register_header() -> List<Text> { RegisterColumn.all.map(column => Text(column.name)) }

spec fn register_rows(found: [Corner], register: [Outline], shown: Selection) -> [u8] {
  last = register.last() else return []
  before = register_rows(found, register[..register.size - 1], shown)
  if shown.has(last.line) { before + csv_line(register_row(last, found)) } else { before }
}

pub fn plot_register(found: [Corner], register: [Outline], shown: Selection) -> Text {
  // Every chosen BEGIN has its row, in the same way as in the table.
  claim result == csv_line(register_header()) + register_rows(found, register, shown)

  var text = ""
  csv.add_exact_row(edit text, register_header(), ',', :lf)
  for at, outline in register {
    invariant text == csv_line(register_header()) + register_rows(found, register[..at], shown)

    if not shown.has(outline.line) { continue }
    csv.add_exact_row(edit text, register_row(outline, found), ',', :lf)
  }

  text
}
