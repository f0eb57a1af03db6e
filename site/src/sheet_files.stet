// A batch in the forms that a print shop takes: a spreadsheet, or a chat message.
import csv
import ../../src/batches { BatchSheet }
import ./team_sheet { by_team, cutting_list, jersey_count }

// The printer has no need of players' full names, so neither form has them.
pub fn as_csv(sheet: BatchSheet) -> Text {
  var writer =
    csv.Writer.for_people(',', [:words, :words, :general, :codes, :words, :words, :words])
  writer.write_row(["Team", "Colors", "Number", "Name on back", "Size", "Style", "Cut"])
  for line in sheet.lines {
    team = line.team.details
    writer.write_row([
      team.name,
      team.colors.description(),
      "{line.number}",
      name_on_back(line.lettering),
      line.size.label,
      line.style.name,
      line.style.description(),
    ])
  }

  // Without the byte-order mark, Excel would garble an Ñ.
  "\u{feff}{writer.take_text()}"
}

// A name that has both a digit and any other character may be taken for a date, so it gets a '.
// A :codes column sees to that, except for a name such as '23.
fn name_on_back(name: Text) -> Text {
  if not (0 < name.bytes.count(byte => byte.is_digit()) < name.size) { return name }
  var writer = csv.Writer.for_people(',', [:codes])
  writer.write_row([name])
  if cells_of(writer.take_text())[0][0] == name { "'{name}" } else { name }
}

fn cells_of(written: Str) -> List<List<Text>> {
  csv.rows(written, ',') catch _ { panic("a csv.Writer's text is well formed") }
}

pub table NameKind | label: Str     | column: Int {
  on_back          | "name on back" | 3
  team             | "team"         | 0
  style            | "style"        | 5
}

pub data MarkedName { name: Text, kind: NameKind }

// The names to which `as_csv` adds a ', so that a spreadsheet won't take them for a number, a date
// or a formula. Excel shows that mark, and the printer can't tell it from one that's part of a
// name. This reads the file back, so that it can't miss one.
pub fn marked_names(sheet: BatchSheet) -> List<MarkedName> {
  rows = cells_of(as_csv(sheet))
  var marked = List<MarkedName>()
  for kind in NameKind.all {
    for i, line in sheet.lines {
      name: Text = match kind {
        :on_back => line.lettering
        :team => line.team.details.name
        :style => line.style.name
      }

      found = MarkedName { name, kind }
      if rows[i + 1][kind.column] != name and (kind is :on_back or not marked.has(found)) {
        marked.push(found)
      }
    }
  }

  marked
}

pub fn as_message(sheet: BatchSheet) -> Text {
  var message = "Batch {sheet.batch.number}: {jersey_count(sheet.lines.size)}\n"
  for group in by_team(sheet.lines) {
    message.add("\n{group.team.details.name} ({group.team.details.colors.description()})\n")
    for line in group.lines {
      message.add("#{line.number} {line.lettering} / {line.size.label} / {line.style.name}\n")
    }

    for entry in cutting_list(group.lines) { message.add("{entry}\n") }
  }

  message
}
