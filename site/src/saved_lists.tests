// What the browser saves, over reloads and between windows.
import random
import test_tabs { BrowserTab, open_blank_tab, wait }
import ./helpers {
  Silence, drawn, name_in, names, names_field, notes, open_board, open_window, post_names,
  post_timetable, timetable_field, wait_for_rest,
}
import ./samples { timetable_b }
import ./speaker { Speaker }

with test_tabs, Speaker = Silence {}

fn top_row_at_rest(tab: BrowserTab) -> Text {
  wait_for_rest(tab)
  drawn(tab, 1)
}

fn visit_by_way_of_a_link(tab: BrowserTab) {
  for address in ["/?to=Oslo", "/"] { tab.visit(address) }
}

test "the tab that was picked last is saved, and a link doesn't replace it" {
  set_time_limit(120s)
  tab = open_board()
  tab.click("Ferries")
  post_timetable(tab, "10:00, Bath, 1")
  tab.click("Daydreams")
  visit_by_way_of_a_link(tab)
  expect top_row_at_rest(tab) == "0900ATLANTIS     1"
  tab.click("Timetable")
  visit_by_way_of_a_link(tab)
  expect top_row_at_rest(tab) == "1000BATH         1"

  expect tab.stored(:local, "lists") == `{"route":"daydreams","typed":""}`
  expect tab.stored(:local, "timetable") == `"10:00, Bath, 1"`
  expect tab.stored(:local, "is_timetable_picked") == "true"
}

test "typing in a field saves its tab as the picked one, for every window" {
  set_time_limit(120s)
  (first, second) = (open_board(), open_board())
  first.click("Your own")
  second.click("Timetable")
  second.type(timetable_field, "10:00, Bath, 1")
  first.type(names_field, "Oslo")
  second.reload()
  expect top_row_at_rest(second) == "0900OSLO         1"

  second.click("Timetable")
  second.type(timetable_field, "10:00, Bath, 2")
  first.reload()
  expect top_row_at_rest(first) == "1000BATH         2"
}

const tab_labels = ["Trains", "Ferries", "Daydreams", "Your own", "Timetable"]

type Step = add_name | add_departure | pick | reload | follow_link | add_from_link

fn own_names(tab: BrowserTab) -> List<Text> {
  tab.click("Your own")
  tab.value(names_field).words().list().map(name => copy name)
}

fn own_timetable(tab: BrowserTab) -> Text {
  tab.click("Timetable")
  tab.value(timetable_field)
}

// Pages are slow to open, so this draws a few long sessions and not many short ones.
test "whatever is done in two tabs, the visitor's two fields have all that they added" {
  set_time_limit(240s)
  var dice = random.new(each(1, 2, 3)), added = List<Text>(), lines = ""
  tabs = [open_window(), open_window()]
  for step in 0..45 {
    tab = tabs[dice.below(2)]
    match Step.all[dice.below(Step.all.size)] {
      :add_name => {
        expect own_names(tab) == added
        added.push("N{added.size}")
        tab.type(names_field, added.join("\n"))
      }
      :add_departure => {
        expect own_timetable(tab) == lines
        tab.type(timetable_field, "")
        lines += "9:00, n{step}\n"
        tab.paste(timetable_field, lines)
      }
      :add_from_link => {
        tab.visit("/?timetable=9:00,L{step}")
        tab.click("Add to your timetable")
        lines += "09:00, L{step}\n"
      }
      :pick => tab.click(tab_labels[dice.below(tab_labels.size)])
      :reload => tab.reload()
      :follow_link => tab.visit("/?to=Oslo,Rome")
    }
  }

  for tab in [tabs[0], tabs[1], open_window()] {
    expect own_names(tab) == added and own_timetable(tab) == lines
  }
}

test "a window that hasn't yet heard of another's timetable doesn't save over it" {
  tab = open_window()
  tab.visit("/?timetable=9:00,Oslo")
  tab.store(:local, "timetable", `"8:00, Mine"`, is_heard: false)
  tab.click("Your own")
  tab.type(names_field, "Rome")
  for label in ["Timetable", "Shared", "Add to your timetable"] { tab.click(label) }
  expect tab.value(timetable_field) == "8:00, Mine\n09:00, OSLO\n"
}

test "a timetable that there's no room to save stays on the page, even as a link is added" {
  tab = open_window()
  tab.visit("/?timetable=9:00,Oslo")
  tab.click("Timetable")
  tab.set_storage_full(true)
  tab.type(timetable_field, "8:00, Mine")
  for label in ["Ferries", "Shared", "Add to your timetable"] { tab.click(label) }
  expect tab.value(timetable_field) == "8:00, Mine\n09:00, OSLO\n"
}

test "what's typed stays on the page when there's no room to save it" {
  tab = open_board()
  post_names(tab, "Mine")
  tab.set_storage_full(true)
  tab.type(names_field, "Mine\nMore")
  tab.click("Ferries")
  tab.click("Your own")
  expect tab.value(names_field) == "Mine\nMore"
}

test "a list that's typed in one tab isn't lost by typing in another" {
  (first, second) = (open_board(), open_board())
  first.click("Your own")
  first.type(names_field, "Oslo\nRome")
  second.click("Your own")
  second.type(names_field, "{second.value(names_field)}\nBern")
  first.reload()
  expect first.value(names_field) == "Oslo\nRome\nBern"
}

test "what's typed in another tab shows in the field, but doesn't change this tab's board" {
  (first, second) = (open_board(), open_board())
  post_names(first, "Oslo")
  post_names(second, "Rome")
  expect first.value(names_field) == "Rome" and notes(first) == ["1 name, not on the board yet."]
  expect names(first)[0] == "OSLO"
}

test "what can't be read in storage is ignored" {
  tab = open_blank_tab()
  tab.store(:local, "lists", `{"route": 7`)
  tab.visit("/")
  wait(4s)
  expect name_in(tab, 1) == "AMSTERDAM"
}

test "a list that the page saved before it had timetables still opens, and leaves one alone" {
  older = `{"route":"own","typed":"Oslo"}`
  tab = open_blank_tab()
  tab.store(:local, "lists", older)
  tab.visit("/")
  wait(4s)
  expect drawn(tab, 1) == "0900OSLO         1"
  post_timetable(tab, timetable_b)
  tab.store(:local, "lists", older.replace("Oslo", "Rome"))
  tab.reload()
  expect tab.value(timetable_field) == timetable_b
}
