// Steps on the page that several features' scenes take.
import csv
import test_tabs { BrowserTab, css }
import server/scenarios { TestClient }

pub const reasoning_box = "Your reasoning (optional)"

// Opens a question's screen.
pub fn page(viewer: TestClient, id: Str) -> BrowserTab { viewer.open_tab("/questions/{id}") }

// Returns these figures from a closed question's chart.
pub fn charted(viewer: TestClient, id: Str, figures: Str = ".pooled") -> List<Text> {
  page(viewer, id).texts(css(figures))
}

pub fn open_tree(viewer: TestClient, id: Str) -> BrowserTab {
  tab = page(viewer, id)
  tab.click("Event tree")
  tab
}

// Each letter is a choice: o for the outcome, and l for the lottery.
pub fn click_choices(tab: BrowserTab, letters: Str) {
  for letter in letters.chars {
    tab.click(if letter == 'o' { "Bet on the outcome" } else { "Bet on the lottery" })
  }
}

pub fn type_how_large(tab: BrowserTab) {
  tab.type("Question", "How large?")
  for i, name in ["Small", "Moderate", "Large"] { tab.type("Outcome {i + 1}", name) }
}

// Downloads the spreadsheet, and returns its rows.
pub fn download_cells(tab: BrowserTab) -> List<List<Text>> {
  tab.click("Download CSV")
  sheet = (tab.downloads().last() else panic("nothing was downloaded")).text()
  csv.rows(sheet.strip_prefix("\u{feff}") else panic("Excel needs a byte order mark"), ',')
}

pub fn is_on_device(tab: BrowserTab, text: Str) -> Bool {
  test_tabs.TabStorageArea.all.any(area => {
    tab.stored_keys(area).any(key => tab.stored(area, key)?.contains(text) == true)
  })
}
