// Finds one paper's fields in the requirement form, where each substitute has the same labels.
import test_tabs { css }

pub data PaperGroup { selector: Text }

pub const first_paper = PaperGroup { selector: ".first-paper" }

// They're numbered from 1, as they are on the form.
pub fn substitute(number: Int) -> PaperGroup { PaperGroup { selector: ".substitute-{number}" } }

pub fn PaperGroup.field(self, label: Str) -> Text { css("{@selector} [aria-label='{label}']") }

pub fn PaperGroup.first_day(self) -> Text { css("{@selector} [type=date]") }

pub fn PaperGroup.note(self) -> Text { css("{@selector} .whole input") }

pub fn PaperGroup.weekdays_box(self) -> Text { css("{@selector} .weekdays input") }

pub fn PaperGroup.needs_box(self, title: Str) -> Text {
  css("{@selector} .needs label", text: title)
}

// Any other part of the group, by its own selector.
pub fn PaperGroup.part(self, selector: Str, text: Str? = none) -> Text {
  css("{@selector} {selector}", text: text)
}
