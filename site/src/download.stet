// A closed question's results as a spreadsheet. The page makes it from what it has been sent, so
// the server needs no second way to the answers.
import browser
import csv
import icons { Icon }
import locale
import time
import ../../share/chances { estimate_label, percent_number }
import ../../share/overall { Overall }
import ../../share/wording { Supposed, path_label }
import ../../src/questions { Details }
import ../../src/results { Results }

pub view DownloadButton(question: Details, pooled: Results, overall: List<Overall>?) {
  // The heading's dates are the reader's too, and are only in UTC if her zone isn't known.
  live closed_on = locale.local_date(question.since) else time.date(question.since)
  live name = "{question.wording.volcano} odds {@closed_on}.csv"

  <button
    on.click={Files.download(File([spreadsheet(pooled, question.supposing, overall)], @name))}
  >
    <Icon name={icons.download}/>
    "Download CSV"
  </button>
}

// Excel only reads a file as UTF-8 if it begins with this.
const byte_order_mark = "\u{feff}"

fn spreadsheet(pooled: Results, supposing: [Supposed], overall: List<Overall>?) -> Text {
  headings: List<Text> = [
    "Outcome",
    "Pooled %",
    "Scientist",
    "Low %",
    "High %",
    "Best estimate %",
    "Pooled odds to quote",
    "Supposing",
    "Overall odds to quote",
  ]

  // Only a follow-up has the last two columns.
  width = if supposing.is_empty() { headings.size - 2 } else { headings.size }
  var sheet = csv.Writer.for_people(',', [
    :words, :general, :words, :general, :general, :general, :general, :words,
  ])
  sheet.write_row(headings[..width])
  for i, row in pooled.outcomes {
    for opinion in row.opinions {
      cells: List<Text> = [
        row.outcome.name,
        percent_number(row.odds),
        opinion.name,
        percent_number(opinion.range.low),
        percent_number(opinion.range.high),
        percent_number(opinion.estimate),
        estimate_label(row.odds),
        path_label(supposing),
        overall.map(it => it[i].label()) else "",
      ]

      sheet.write_row(cells[..width])
    }
  }

  "{byte_order_mark}{sheet.take_text()}"
}
