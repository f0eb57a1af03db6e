// A batch in the forms that a print shop takes: a spreadsheet, or a chat message. The printer
// has no need of players' full names, so neither form has them.
import csv
import ../../src/batches { BatchSheet, Line }
import ./team_sheet { by_team, cutting_list, jersey_count }

// The spreadsheet's columns, in order. `format` says which cells the writer marks with a '.
table Column   | heading: Str   | format: csv.ColumnFormat {
  team         | "Team"         | :words
  colors       | "Colors"       | :words
  number       | "Number"       | :general
  name_on_back | "Name on back" | :codes
  size         | "Size"         | :words
  style        | "Style"        | :words
  cut          | "Cut"          | :words
}

// What the printer should read in this column, with no mark.
fn Column.text_for(self, line: Line) -> Text {
  match self {
    :team => line.team.details.name
    :colors => line.team.details.colors.description()
    :number => "{line.number}"
    :name_on_back => line.lettering
    :size => line.size.label
    :style => line.style.name
    :cut => line.style.description()
  }
}

fn Column.cell_for(self, line: Line) -> Text {
  text = @text_for(line)
  if self is :name_on_back and needs_own_mark(text) { "'{text}" } else { text }
}

pub fn as_csv(sheet: BatchSheet) -> Text {
  var writer = csv.Writer.for_people(',', Column.all.map(column => column.format))
  writer.write_row(Column.all.map(column => Text(column.heading)))
  for line in sheet.lines {
    writer.write_row(Column.all.map(column => column.cell_for(line)))
  }

  // Without the byte-order mark, Excel would garble an Ñ.
  "\u{feff}{writer.take_text()}"
}

// A name that has both a digit and any other character may be taken for a date, so it gets a '. The
// writer adds that to nearly all of them, but not to one such as '23.
fn needs_own_mark(name: Str) -> Bool {
  is_mixed = name.bytes.any(byte => byte.is_digit()) and name.bytes.any(byte => not byte.is_digit())
  is_mixed and not is_marked_by_writer(name)
}

// `unescape_formula` only takes off a mark that the writer would have added.
fn is_marked_by_writer(name: Str) -> Bool { csv.unescape_formula("'{name}") != "'{name}" }

// `kind` is "name on back", "team" or "style".
pub data MarkedName { name: Text, kind: Text }

// The names to which `as_csv` adds a ', so that a spreadsheet won't take them for a number, a date
// or a formula. Excel shows that mark, and the printer can't tell it from one that's part of a
// name. This reads the file back, so that it can't miss one.
pub fn marked_names(sheet: BatchSheet) -> List<MarkedName> {
  rows = csv.rows(as_csv(sheet), ',') catch _ { panic("a csv.Writer's text is well formed") }
  below_headings = rows[1..]
  on_backs = marked_in(:name_on_back, sheet.lines, below_headings)
  teams = marked_in(:team, sheet.lines, below_headings)
  styles = marked_in(:style, sheet.lines, below_headings)

  // A name on the back is listed for each jersey that has it, but a team or a style only once.
  on_backs + Set.of(teams + styles).map(marked => copy marked)
}

fn marked_in(column: Column, lines: [Line], rows: [List<Text>]) -> List<MarkedName> {
  var marked = List<MarkedName>()
  for i, line in lines {
    name = column.text_for(line)
    if rows[i][Int(column)] != name {
      marked.push(MarkedName { name, kind: column.heading.lower_ascii() })
    }
  }

  marked
}

pub fn as_message(sheet: BatchSheet) -> Text {
  var message = "Batch {sheet.batch.number}: {jersey_count(sheet.lines.size)}\n"
  for group in by_team(sheet.lines) {
    message.add("\n{group.team.details.name} ({group.team.details.colors.description()})\n")
    for line in group.lines {
      message.add("#{line.number} {line.lettering} / {line.size.label} / {line.style.name}\n")
    }

    for entry in cutting_list(group.lines) { message.add("{entry}\n") }
  }

  message
}
