// The whole book, as a spreadsheet.
import csv
import locale
import ../../src/book { BookLine, Signed }

pub fn as_csv(lines: [BookLine]) -> Text {
  var writer = csv.Writer.for_people(',', [
    :general, :general, :words, :words, :words, :words, :general, :general, :words, :words,
    :general, :general, :words,
  ])
  writer.write_row([
    "Date", "Time", "Player", "Team", "Kind", "Method", "Amount", "Counts", "Note", "Recorded by",
    "Date voided", "Time voided", "Voided by",
  ])

  for line in lines {
    (details, recorded, voided) = (line.entry.details, line.entry.recorded, line.entry.voided)
    writer.write_row([
      date_of(recorded),
      time_of(recorded),
      line.player,
      line.team,
      details.kind.label,
      details.method.label,
      "{details.amount}",
      "{line.value}",
      details.note,
      recorded.by,
      voided.map(it => date_of(it)) else "",
      voided.map(it => time_of(it)) else "",
      voided?.by else "",
    ])
  }

  // Without the byte-order mark, Excel would garble an Ñ.
  "\u{feff}{writer.take_text()}"
}

// These two are in the reader's time zone, as the screens are.
fn date_of(signed: Signed) -> Text {
  "{locale.local_date(signed.at) else panic("the server's clock gives a date")}"
}

fn time_of(signed: Signed) -> Text { locale.moment_time(signed.at) }
