// A closed question's results as a spreadsheet. The page makes it from what it has been sent, so
// the server needs no second way to the answers.
import browser
import csv
import icons { Icon }
import locale
import time
import ../../share/chances { estimate_label, percent_number }
import ../../share/overall { Overall }
import ../../share/wording { Supposed, path_label }
import ../../src/questions { Details }
import ../../src/results { Results }

pub view DownloadButton(question: Details, pooled: Results, overall: List<Overall>?) {
  // The heading's dates are the reader's too, and are only in UTC if her zone isn't known.
  live closed_on = locale.local_date(question.since) else time.date(question.since)
  live name = "{question.wording.volcano} odds {@closed_on}.csv"

  <button
    on.click={Files.download(File([spreadsheet(pooled, question.supposing, overall)], @name))}
  >
    <Icon name={icons.download}/>
    "Download CSV"
  </button>
}

// Excel only reads a file as UTF-8 if it begins with this.
const byte_order_mark = "\u{feff}"

table Column    | heading: Str            | format: csv.ColumnFormat | only_follow_ups: Bool {
  outcome       | "Outcome"               | :words                   | false
  pooled        | "Pooled %"              | :general                 | false
  scientist     | "Scientist"             | :words                   | false
  low           | "Low %"                 | :general                 | false
  high          | "High %"                | :general                 | false
  estimate      | "Best estimate %"       | :general                 | false
  pooled_label  | "Pooled odds to quote"  | :general                 | false
  supposing     | "Supposing"             | :words                   | true
  overall_label | "Overall odds to quote" | :general                 | true
}

// There's a row for each scientist's opinion of each outcome.
fn spreadsheet(pooled: Results, supposing: [Supposed], overall: List<Overall>?) -> Text {
  columns = Column.all.filter(it => not it.only_follow_ups or not supposing.is_empty())
  var sheet = csv.Writer.for_people(',', columns.map(it => it.format))
  sheet.write_row(columns.map(it => Text(it.heading)))
  for i, row in pooled.outcomes {
    for opinion in row.opinions {
      sheet.write_row(columns.map(column => match column {
        :outcome => Text(row.outcome.name)
        :pooled => percent_number(row.odds)
        :scientist => opinion.name
        :low => percent_number(opinion.range.low)
        :high => percent_number(opinion.range.high)
        :estimate => percent_number(opinion.estimate)
        :pooled_label => estimate_label(row.odds)
        :supposing => path_label(supposing)
        :overall_label => overall.map(it => it[i].label()) else ""
      }))
    }
  }

  "{byte_order_mark}{sheet.take_text()}"
}
