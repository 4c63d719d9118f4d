// Steps that the page tests share.
import test_tabs { BrowserTab, css, open_tab, wait }
import time
import ./papers { Stage }

// Opens the examples at noon on 1 March 2027, from which the tests' dates were worked out.
pub fn visit() -> BrowserTab {
  noon = time.parse("2027-03-01T12:00:00Z") else panic("that's a moment")
  wait(noon - Clock.now())
  open_tab("/")
}

pub fn open_client(tab: BrowserTab, name: Str) { tab.click(css("nav strong", text: name)) }

// The stamp, the headline and the line under it.
pub fn verdict(tab: BrowserTab) -> List<Text> {
  tab.texts(css(".stamp")) + tab.texts(css(".verdict h2, .verdict p"))
}

// The name of each card in a column, followed by its captions.
pub fn column(tab: BrowserTab, stage: Stage) -> List<Text> {
  tab.texts(css(".tray.stage-{stage.name} :is(h3, .captions p)"))
}
