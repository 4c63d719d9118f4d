// Steps that the page tests share.
import json
import test_tabs { BrowserTab, css, open_blank_tab, role, wait }
import time
import ./bundles { Bundle }
import ./caseloads { Caseload, Client, Profile }
import ./papers { Stage }
import ./timelines { BarKind }

// Opens the examples at noon on 1 March 2027, from which the tests' dates were worked out. It's a
// second past, since a wait can end a millisecond short.
pub fn visit(date: Str = "2027-03-01", at: Str = "12:00:01") -> BrowserTab {
  start = time.parse("{date}T{at}Z") else panic("a test's date should be a real one")
  if start + 1m < Clock.now() { panic("a test's clock can't go back") }

  // The tab comes first, since a wait before there's any browser counts twice on the page's clock.
  tab = open_blank_tab()
  wait(start - Clock.now())
  tab.visit("/")
  tab
}

// Opens the page with one client in place of the examples.
pub fn visit_with(bundle: Bundle, date: Str = "2027-03-01") -> BrowserTab {
  tab = visit(date)
  save_elsewhere(tab, bundle)
  tab
}

// The page takes this as another tab's save.
pub fn save_elsewhere(tab: BrowserTab, bundle: Bundle, is_heard: Bool = true) {
  client = Client { id: 1, profile: Profile { name: "Samira Noor" }, bundle }
  tab.store(:local, "caseload", json.encode(Caseload { clients: [client] }), is_heard: is_heard)
}

pub fn saved_bundle(tab: BrowserTab) -> Bundle {
  saved = caseloads.from_backup(tab.stored(:local, "caseload") else "") else panic("it's sound")
  saved.clients[0].bundle
}

pub fn come_back(edit tab: BrowserTab, date: Str) {
  tab.close()
  tab = visit(date)
}

pub fn open_client(tab: BrowserTab, name: Str) { tab.click(css("nav strong", text: name)) }

// The stamp, the headline and the line under it.
pub fn verdict(tab: BrowserTab) -> List<Text> {
  tab.texts(css(".stamp")) + tab.texts(css(".verdict h2, .verdict p"))
}

pub fn advice(tab: BrowserTab) -> List<Text> {
  verbs = tab.texts(css(".advice .verb"))
  lines = tab.texts(css(".advice p"))
  List.filled_by(lines.size, at => "{verbs[at]} {lines[at]}")
}

// The name of each card in a column, followed by its captions.
pub fn column(tab: BrowserTab, stage: Stage) -> List<Text> {
  tab.texts(css(".tray.stage-{stage.name} :is(h3, .captions p)"))
}

// What each of a paper's bars on the timeline says. The row's tooltip has to say the same, in
// order.
pub fn bars(tab: BrowserTab, name: Str) -> List<Text> {
  track = ".track[aria-label='{name}']"
  var labels = List<Text>()
  for kind in BarKind.all {
    bar = css("{track} .bar-{kind.name}")
    if tab.count(bar) == 0 { continue }
    label = tab.attribute(bar, "aria-label") else panic("a bar has a label")
    expect label.starts_with(kind.title)
    labels.push(label)
  }

  expect tab.attribute(css(track), "data-tip") == labels.join(". ")
  labels
}

pub fn choose_from_menu(tab: BrowserTab, name: Str, item: Str) {
  tab.click("More for {name}")
  tab.click(role(:menuitem, item))
}

// A card's own column isn't in its menu, which offers to correct its dates instead.
pub fn open_move(tab: BrowserTab, paper: Str, from: Stage, to: Stage) {
  item = if to == from { "Correct its dates" } else { "Move to {to.title}…" }
  choose_from_menu(tab, paper, item)
}

// Presses the open form's main button, whatever that says.
pub fn accept(tab: BrowserTab) { tab.click(css("dialog .primary")) }

// Moves a card, with today for each of its new dates.
pub fn move_card(tab: BrowserTab, paper: Str, stage: Stage) {
  choose_from_menu(tab, paper, "Move to {stage.title}…")
  if stage is :held | :submitted and tab.value("Issued on").is_empty() {
    tab.type("Issued on", "{time.date(Clock.now())}")
  }

  tab.click("Move to {stage.title}")
}

// Saves one field of the form for the submission date, the deadline and the days to spare.
pub fn set_dates(tab: BrowserTab, field: Str, text: Str) {
  tab.click(css("button.dates"))
  tab.type(field, text)
  tab.click("Save")
}

// Fills in the form for a new client, and leaves it open.
pub fn start_copying(tab: BrowserTab, name: Str, from: Str = "Samira Noor") {
  tab.click("New client")
  tab.type("Name", name)
  tab.type("Start with", "The same requirements as {from}")
}

pub fn toggle_weekdays_box(tab: BrowserTab, paper: Str) {
  choose_from_menu(tab, paper, "Edit…")
  tab.click("Apply on weekdays only")
  tab.click("Save")
}

pub fn choose_file(tab: BrowserTab, text: Str) {
  tab.add_file("backup.json", "application/json", text.bytes)
  tab.type(css("input[type=file]"), "backup.json")
}

pub fn mistakes(tab: BrowserTab) -> List<Text> { tab.texts(css("dialog [role=alert].danger")) }
