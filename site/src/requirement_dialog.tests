import test_tabs { BrowserTab, css, open_tab, wait }
import ./helpers { fingerprints_bundle, linked_bundle, office_paper }
import ./paper_fields { first_paper, substitute }
import ./visits {
  choose_file, choose_from_menu, column, mistakes, open_client, start_copying, toggle_weekdays_box,
  verdict, visit, visit_with,
}

with test_tabs

test "a half-filled requirement is refused until it's whole, and is then planned" {
  tab = visit()
  tab.click("Add a requirement")
  tab.click("Save")
  expect mistakes(tab) == ["Say what is required."]
  tab.type("What is required", "Medical")
  tab.click("Save")
  expect mistakes(tab) == ["Enter the wait for Medical."]
  tab.type("Wait", "10")
  tab.type("Unit of the wait", "days")
  tab.click("Save")
  expect mistakes(tab) == ["Enter the lifespan of Medical, or choose “no expiry”."]
  tab.type("Lifespan", "2")
  tab.type("Cost", "49.50")
  tab.click("Save")

  // To last until 4 August it has to be issued on 5 June.
  expect column(tab, :needed)[4..] == ["Medical", "Delay until 26 May 2027"]
  expect tab.is_visible("$94.50 left to pay of $834.50")
}

test "a cost that can't be read isn't saved as nothing" {
  tab = visit()
  choose_from_menu(tab, "Police check", "Edit…")
  tab.type(first_paper.field("Cost"), each("about 50", "-5"))
  tab.click("Save")
  expect tab.count(css("dialog")) == 1
  tab.click("Cancel")
  expect tab.is_visible("$45 left to pay of $785")
}

test "the substitutes on offer follow what's added and removed" {
  tab = visit()
  choose_from_menu(tab, "Letter from former employer", "Mark unobtainable")
  tab.click(css("dialog button", text: "Enter a substitute"))
  tab.click("Remove substitute 1")
  tab.click("Save")
  expect mistakes(tab) == ["Name each substitute, or remove it."]
  tab.type(substitute(2).field("Name"), "Pay slips")
  tab.type(substitute(2).field("Wait"), "20")
  tab.type(substitute(2).field("Unit of the lifespan"), "no expiry")
  tab.click("Save")
  expect tab.texts(css(".offers strong")) == ["Interview with two engineers", "Pay slips"]
  expect tab.texts(css(".effect"))[1] == "Could submit on 19 Jul 2027"
}

test "no application is planned before it can be made" {
  tab = visit()
  choose_from_menu(tab, "Letter from former employer", "Edit…")
  tab.type(first_paper.first_day(), "2027-05-20")
  tab.click("Save")
  expect column(tab, :needed)[3] == "Apply on 20 May 2027"
  expect verdict(tab)[1] == "Aim to submit on 15 July 2027"
}

test "saving the form doesn't put an unobtainable paper back on offer" {
  tab = visit()
  open_client(tab, "Dawit Tesfay")
  tab.click("Use this: Knowledge exam")
  choose_from_menu(tab, "Knowledge exam", "Edit…")
  tab.click("Save")
  tab.click("Replace Knowledge exam")
  expect tab.texts(css("dialog .offers strong")) == ["Sworn statement of studies"]
}

test "a requirement can be given a new title and a note for the printed plan" {
  tab = visit()
  choose_from_menu(tab, "Police check", "Edit…")
  tab.type("What is required", "Good conduct")
  tab.type(first_paper.note(), "Apply online.")
  tab.click("Save")
  expect tab.is_visible("Good conduct")
  tab.click("Plan to print")
  expect tab.is_visible("Apply online.")
}

test "a lifespan that isn't a number doesn't stop a paper with no expiry from being saved" {
  tab = visit()
  choose_from_menu(tab, "English test", "Edit…")
  tab.type("Unit of the lifespan", "no expiry")
  tab.type("Unit of the lifespan", "months")
  expect tab.value("Lifespan") == "24"
  tab.type("Lifespan", "never")
  tab.type("Unit of the lifespan", "no expiry")
  tab.click("Save")
  expect column(tab, :held)[..2] == ["English test", "Never runs out"]
}

fn ticks(tab: BrowserTab, paper: Str) -> List<Bool> {
  choose_from_menu(tab, paper, "Edit…")
  found = List.filled_by(tab.count(css(".needs input")), at => {
    tab.is_checked(css(".needs label:nth-of-type({at + 1}) input"))
  })

  tab.click("Cancel")
  found
}

test "each paper has a box for each of the other requirements, which is saved" {
  tab = visit_with(linked_bundle())
  expect ticks(tab, "Evaluation") == [true, false]
  choose_from_menu(tab, "Evaluation", "Edit…")
  expect tab.texts(css(".needs :is(legend, label)"))
    == ["Needs first", "Translation", "Police check"]
  tab.click(first_paper.needs_box("Translation"))
  tab.click(first_paper.needs_box("Police check"))
  tab.click("Save")
  expect ticks(tab, "Evaluation") == [false, true]
  tab.click("Add a requirement")
  tab.click("Add an acceptable substitute")
  expect tab.texts(substitute(1).part(".needs label"))
    == ["Translation", "Evaluation", "Police check"]
}

test "a loop is refused, even through a substitute, and nothing is saved" {
  var bundle = linked_bundle()
  bundle.requirements[0].substitutes = [office_paper("Sworn statement", 1)]
  tab = visit_with(bundle)
  saved = tab.stored(:local, "caseload")
  choose_from_menu(tab, "Translation", "Edit…")
  tab.click(each(first_paper, substitute(1)).needs_box("Evaluation"))
  tab.click("Save")
  expect mistakes(tab)
    == ["That would make a loop: Translation needs Evaluation, which needs Translation."]
  expect tab.stored(:local, "caseload") == saved and tab.is_disabled("Undo")
}

test "each paper has its own box for weekdays, which starts unticked and is saved" {
  tab = visit()
  choose_from_menu(tab, "Police check", "Edit…")
  groups = [first_paper, substitute(1)]
  expect groups.map(it => tab.is_checked(it.weekdays_box())) == [false, false]

  ticked = each(0, 1)
  tab.click(groups[ticked].part("label", text: "Apply on weekdays only"))
  tab.click("Save")
  tab.reload()
  choose_from_menu(tab, "Police check", "Edit…")
  expect groups.map(it => tab.is_checked(it.weekdays_box())) == [ticked == 0, ticked == 1]
}

test "the tick survives a reload, a backup and copying, and a substitute has its own" {
  var bundle = fingerprints_bundle(10)
  bundle.requirements[0].paper.terms.is_weekdays_only = false
  tab = visit_with(bundle)
  toggle_weekdays_box(tab, "Fingerprints")
  tab.reload()
  expect column(tab, :needed)[1] == "Delay until 10 May 2027"

  tab.click("Back up")
  toggle_weekdays_box(tab, "Fingerprints")
  choose_file(tab, tab.downloads()[0].text())
  tab.click("Restore them")
  wait(10s)  // Until it goes, the notice of that covers a long form's Save.
  expect column(tab, :needed)[1] == "Delay until 10 May 2027"

  start_copying(tab, "Yusuf Karimi")
  tab.click("Save")
  expect tab.texts(css("h1")) == ["Yusuf Karimi"]
  expect column(tab, :needed)[1] == "Delay until 10 May 2027"

  choose_from_menu(tab, "Fingerprints", "Edit…")
  tab.click("Add an acceptable substitute")
  expect tab.is_checked(first_paper.weekdays_box())
  expect not tab.is_checked(substitute(1).weekdays_box())
  for (field, text) in [
    ("Name", "Ink card"),
    ("Wait", "10"),
    ("Unit of the wait", "days"),
    ("Lifespan", "3"),
  ] {
    tab.type(substitute(1).field(field), text)
  }

  tab.click("Save")
  choose_from_menu(tab, "Fingerprints", "Substitutes…")
  tab.click("Use this: Ink card")
  expect column(tab, :needed)[..2] == ["Ink card", "Delay until 9 May 2027"]
}

// Chromium scrolls to whatever a test clicks, so this goes by where things are drawn.
fn is_in_view(tab: BrowserTab, target: Str) -> Bool {
  (frame, drawn) = (tab.bounding_box(css("dialog")), tab.bounding_box(target))
  frame.y <= drawn.y and drawn.y + drawn.height <= frame.y + frame.height
}

test "Save, Cancel and any refusal stay in view as a long form scrolls" {
  set_time_limit(120s)
  tab = visit()
  tab.resize(1280, 800)
  choose_from_menu(tab, "Police check", "Edit…")
  expect is_in_view(tab, "Save") and is_in_view(tab, "Cancel")

  match each(0, 1, 2) {
    0 => tab.type("What is required", "")
    1 => tab.type(first_paper.field("Cost"), "about 50")
    else => {
      tab.type("What is required", "Conduct")
      other = open_tab("/")
      choose_from_menu(other, "Police check", "Edit…")
      other.type(first_paper.field("Wait"), "9")
      other.click("Save")
    }
  }

  tab.click("Save")
  for distance in [-2000.0, 150.0, 2000.0] {
    tab.scroll_by(css("dialog"), 0.0, distance)
    expect is_in_view(tab, "Save") and is_in_view(tab, "Cancel")
    expect is_in_view(tab, css("dialog footer .alert"))
    expect is_in_view(tab, "What is required") == (distance < 0.0)
  }
}

test "the footer never covers the field that has the focus" {
  set_time_limit(120s)
  tab = visit()
  tab.resize(1280, 800)
  choose_from_menu(tab, "Police check", "Edit…")
  while not tab.is_focused("Cancel") {
    focused = tab.bounding_box(css(":is(input, select, button):focus-within"))
    expect not focused.overlaps(tab.bounding_box(css("dialog footer")))
    tab.press("tab")
  }
}
