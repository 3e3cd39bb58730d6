// Reads the page, and takes the steps on it that several tests share.
import test_tabs { BrowserTab, css }
import ./farms { Cast }
import ./values { march }

// The cells of each row in `place`. One that has no text, such as a button's, is left out.
pub fn table_cells(tab: BrowserTab, place: Str = "main") -> List<List<Text>> {
  row_count = tab.count(css("{place} tbody tr"))
  if row_count == 0 { return [] }
  cells = tab.texts(css("{place} tbody td"))
  cells.chunks(cells.size / row_count).map(row => row.filter(cell => not cell.is_empty()))
}

pub fn table_rows(tab: BrowserTab, place: Str = "main") -> List<Text> {
  table_cells(tab, place).map(row => row.join(" | "))
}

// ## The price editor

pub fn fill_grade(tab: BrowserTab, number: Int, name: Str, from: Str, price: Str) {
  tab.click("Add a grade")
  tab.type("Name of grade {number}", name)
  tab.type("Starting weight of grade {number}", from)
  tab.type("Price of grade {number}", price)
}

// ## A pond's screen

pub fn open_north(scene: Cast) -> BrowserTab { scene.farmer.open_tab("/ponds/{scene.pond_id}") }

pub fn estimates(tab: BrowserTab) -> List<Text> { tab.texts(css(".estimates dd")) }

pub fn add_sample_by_form(tab: BrowserTab, day: Int, weight: Str) {
  tab.type("Sampled on", "{march(day)}")
  tab.type("Average weight (g)", weight)
  tab.click("Add sample")
}

pub fn start_crop(tab: BrowserTab, alive: Int = 200_000) {
  tab.click("More for this pond")
  tab.click(css("[role=menuitem]", text: "Start a new crop"))
  tab.type("Shrimp alive", "{alive}")
  tab.type("Losses per week (%)", "3")
  tab.type("Feed per day ($)", "40")
  tab.click("Start")
}

pub fn offers_undo(tab: BrowserTab) -> Bool {
  tab.click("More for this pond")
  expect tab.is_visible("Remove this pond")
  is_offered = tab.is_visible("Undo new crop")
  tab.press("escape")
  is_offered
}

// Opens the question, and returns what it says will happen.
pub fn ask_to_undo(tab: BrowserTab) -> Text {
  for step in ["More for this pond", "Undo new crop"] { tab.click(step) }
  tab.texts(css("dialog p")).join(" ")
}

pub fn undo_crop(tab: BrowserTab) {
  _ = ask_to_undo(tab)
  tab.click("Undo it")
}
