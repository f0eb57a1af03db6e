// A batch in the forms that a print shop takes: a spreadsheet, or a chat message.
import csv
import ../../src/batches { BatchSheet }
import ./team_sheet { by_team, cutting_list, jersey_count }

// The printer has no need of players' full names, so neither form has them.
pub fn as_csv(sheet: BatchSheet) -> Text {
  var writer =
    csv.Writer.for_people(',', [:words, :words, :general, :words, :words, :words, :words])
  writer.write_row(["Team", "Colors", "Number", "Name on back", "Size", "Style", "Cut"])
  for line in sheet.lines {
    team = line.team.details
    writer.write_row([
      team.name,
      team.colors.description(),
      "{line.number}",
      line.lettering,
      line.size.label,
      line.style.name,
      line.style.description(),
    ])
  }

  // Without the byte-order mark, Excel would garble an Ñ.
  "\u{feff}{writer.take_text()}"
}

// The names to which `as_csv` adds a ', so that a spreadsheet won't take them for a number or a
// formula. Excel shows that mark, and the printer can't tell it from one that's part of a name.
pub fn marked_names(sheet: BatchSheet) -> List<Text> {
  sheet.lines.map(line => copy line.lettering).filter(name => {
    var writer = csv.Writer.for_people(',', [:words])
    writer.write_row([name])
    count_marks(writer.take_text()) > count_marks(name)
  })
}

fn count_marks(text: Str) -> Int { text.bytes.count(byte => byte == '\'') }

pub fn as_message(sheet: BatchSheet) -> Text {
  var message = "Batch {sheet.batch.number}: {jersey_count(sheet.lines.size)}\n"
  for group in by_team(sheet.lines) {
    message.add("\n{group.team.details.name} ({group.team.details.colors.description()})\n")
    for line in group.lines {
      message.add("#{line.number} {line.lettering} / {line.size.label} / {line.style.name}\n")
    }

    for entry in cutting_list(group.lines) { message.add("{entry}\n") }
  }

  message
}
