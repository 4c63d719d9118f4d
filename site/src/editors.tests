// Each form that edits something saved, for the tests that try them all on the first example.
import test_tabs { BrowserTab, css }
import ./paper_fields { PaperGroup, first_paper, substitute }
import ./visits { choose_from_menu }

pub type Editor = dates | profile | requirement | application | submission

pub fn open_editor(tab: BrowserTab, editor: Editor) {
  match editor {
    :dates => tab.click(css("button.dates"))
    :profile => choose_from_menu(tab, "Amal Haddad", "Edit details…")
    :requirement => choose_from_menu(tab, "Police check", "Edit…")
    :application => choose_from_menu(tab, "Credential evaluation", "Correct its dates")
    :submission => choose_from_menu(tab, "Certified copy of residence card", "Correct its dates")
  }
}

// A new value for each field, apart from the names by which the forms are opened.
pub fn entries_for(editor: Editor) -> List<(Text, Text)> {
  match editor {
    :dates => [
      ("Submission date", "2027-07-12"),
      ("Deadline", "2027-07-20"),
      ("Days to spare", "7"),
    ]
    :profile => [
      ("Profession", "Surveyor"),
      ("Who gets the bundle", "the Land Office"),
      ("Your name and number, for the printed plan", "Jo"),
      ("Currency sign", "€"),
    ]
    :requirement => [("What is required", "Conduct"), (substitute(1).field("Name"), "Prints")]
      + paper_entries(first_paper)
      + paper_entries(substitute(1))
    :application => [("Applied on", "2027-02-10"), ("Promised for", "2027-07-01")]
    :submission => [
      ("Submitted on", "2027-02-25"),
      ("Issued on", "2027-02-01"),
      ("Last valid day", "2027-12-01"),
    ]
  }
}

fn paper_entries(group: PaperGroup) -> List<(Text, Text)> {
  [
    (group.field("Cost"), "12.25"),
    (group.field("Wait"), "9"),
    (group.field("Unit of the wait"), "days"),
    (group.field("Lifespan"), "2"),
    (group.field("Unit of the lifespan"), "years"),
    (group.first_day(), "2027-04-01"),
    (group.note(), "Online."),
  ]
}
