// A closed question's results as a spreadsheet. The page makes it from what it has been sent, so
// the server needs no second way to the answers.
import browser
import csv
import icons { Icon }
import locale
import time
import ../../share/chances { estimate_label, percent_number }
import ../../src/questions { Details }
import ../../src/results { Results }

pub view DownloadButton(question: Details, pooled: Results) {
  // The heading's dates are the reader's too, and are only in UTC if her zone isn't known.
  live closed_on = locale.local_date(question.since) else time.date(question.since)
  live name = "{question.wording.volcano} odds {@closed_on}.csv"

  <button on.click={Files.download(File([spreadsheet(pooled)], @name))}>
    <Icon name={icons.download}/>
    "Download CSV"
  </button>
}

// Excel only reads a file as UTF-8 if it begins with this.
const byte_order_mark = "\u{feff}"

fn spreadsheet(pooled: Results) -> Text {
  var sheet = csv.Writer.for_people(',', [:words, :general, :words])
  sheet.write_row([
    "Outcome",
    "Pooled %",
    "Scientist",
    "Low %",
    "High %",
    "Best estimate %",
    "Pooled odds to quote",
  ])
  for row in pooled.outcomes {
    for opinion in row.opinions {
      sheet.write_row([
        row.outcome.name,
        percent_number(row.odds),
        opinion.name,
        percent_number(opinion.range.low),
        percent_number(opinion.range.high),
        percent_number(opinion.estimate),
        estimate_label(row.odds),
      ])
    }
  }

  "{byte_order_mark}{sheet.take_text()}"
}
