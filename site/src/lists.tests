import random
import test_tabs { BrowserTab, css, open_tab, wait }
import ./helpers { Silence, names_field, timetable_field }
import ./speaker { Speaker }

with test_tabs, Speaker = Silence {}

type Step = add_name | add_departure | pick | reload | follow_link | add_from_link

// This doesn't look at the drums, so it needs few frames.
fn open_window() -> BrowserTab {
  tab = open_tab("/")
  tab.set_frame_rate(1)
  tab
}

fn own_names(tab: BrowserTab) -> List<Text> {
  tab.click("Your own")
  tab.value(names_field).words().list().map(name => copy name)
}

fn own_timetable(tab: BrowserTab) -> Text {
  tab.click("Timetable")
  tab.value(timetable_field)
}

// Pages are slow to open, so this draws a few long sessions and not many short ones.
test "whatever is done in two tabs, the visitor's two fields have all that they added" {
  set_time_limit(240s)
  var dice = random.new(each(1, 2, 3)), added = List<Text>(), lines = ""
  tabs = [open_window(), open_window()]
  for step in 0..45 {
    tab = tabs[dice.below(2)]
    match Step.all[dice.below(Step.all.size)] {
      :add_name => {
        expect own_names(tab) == added
        added.push("N{added.size}")
        tab.type(names_field, added.join("\n"))
      }
      :add_departure => {
        expect own_timetable(tab) == lines
        tab.type(timetable_field, "")
        lines += "9:00, n{step}\n"
        tab.paste(timetable_field, lines)
      }
      :add_from_link => {
        tab.visit("/?timetable=9:00,L{step}")
        tab.click("Add to your timetable")
        lines += "09:00, L{step}\n"
      }
      :pick => tab.click(usual_sources[dice.below(usual_sources.size)].label())
      :reload => tab.reload()
      :follow_link => tab.visit("/?to=Oslo,Rome")
    }
  }

  for tab in [tabs[0], tabs[1], open_window()] {
    expect own_names(tab) == added and own_timetable(tab) == lines
  }
}

test "a window that hasn't yet heard of another's timetable doesn't save over it" {
  tab = open_window()
  tab.visit("/?timetable=9:00,Oslo")
  tab.store(:local, "timetable", `"8:00, Mine"`, is_heard: false)
  tab.click("Your own")
  tab.type(names_field, "Rome")
  for label in ["Timetable", "Shared", "Add to your timetable"] { tab.click(label) }
  expect tab.value(timetable_field) == "8:00, Mine\n09:00, OSLO\n"
}

test "a timetable that there's no room to save stays on the page, even as a link is added" {
  tab = open_window()
  tab.visit("/?timetable=9:00,Oslo")
  tab.click("Timetable")
  tab.set_storage_full(true)
  tab.type(timetable_field, "8:00, Mine")
  for label in ["Ferries", "Shared", "Add to your timetable"] { tab.click(label) }
  expect tab.value(timetable_field) == "8:00, Mine\n09:00, OSLO\n"
}

// Each remark as it's typed, and as a note gives it.
const remarks = [
  ("", "on time"),
  ("+1", "1 minute late"),
  ("+180", "180 minutes late"),
  ("cancelled", "cancelled"),
]

test "each of a link's departures ends up in the timetable with its remark, or has a note" {
  set_time_limit(120s)
  var dice = random.new(each(1, 2, 3))
  tab = open_window()
  for _ in 0..6 {
    var mine = "", theirs = List<Text>(), added = "", noted = List<Text>()
    for train in ["10:00,BATH,1", "10:00,BATH,2", "10:00,ELY,1", "10:01,BATH,1"] {
      // The visitor may lack the train.
      own = remarks.get(dice.below(remarks.size + 1))
      (remark, words) = remarks[dice.below(remarks.size)]
      line = if remark.is_empty() { "{train}" } else { "{train},{remark}" }
      theirs.push(line.replace("+", "%2B"))
      if own is some((own_remark, _)) {
        mine += "{train.lower_ascii()},{own_remark}\n"
        if own_remark != remark {
          noted.push("The link has {train.replace(",", " ")} as {words}")
        }
      } else {
        added += "{line.replace(",", ", ")}\n"
      }
    }

    tab.store(:local, "timetable", json.encode(mine))
    tab.visit("/?timetable={theirs.join(";")}")
    tab.click("Add to your timetable")
    expect tab.value(timetable_field) == mine + added
    expect tab.texts(css(".notes .note")).map(note => copy note.cut('.').0) == noted
  }
}

type Ending = edited | edited_elsewhere | other_tab | reloaded

test "the notes on a link's remarks stay until an edit, another tab or a reload" {
  set_time_limit(120s)
  (tab, other) = (open_window(), open_window())
  tab.visit("/?timetable=9:00,Oslo,,cancelled")

  // The lines that count are the newest, even if this window hasn't yet heard of them.
  tab.store(:local, "timetable", `"9:00, Oslo"`, is_heard: false)
  tab.click("Add to your timetable")
  for label in ["Timetable", "Copy a link", "Riffle them all"] { tab.click(label) }
  other.click("Timetable")
  wait(2m)
  expect tab.texts(css(".notes .note"))
    == ["The link has 09:00 OSLO as cancelled. Your line stays as you typed it."]

  match each(Ending.all) {
    :edited => tab.type(timetable_field, "9:00, Oslo ")
    :edited_elsewhere => other.type(timetable_field, "9:00, Oslo, , cancelled")
    :other_tab => for label in ["Shared", "Timetable"] { tab.click(label) }
    :reloaded => tab.reload()
  }

  expect tab.is_visible(timetable_field) and tab.count(css(".notes .note")) == 0
}

// The name of a kind of link, what goes between its lines, and where they'd be typed.
table Kind  | query: Str  | between: Str | label: Str  | field: Str {
  names     | "to"        | ","          | "Your own"  | names_field
  timetable | "timetable" | ";"          | "Timetable" | timetable_field
}

fn lines_for(kind: Kind) -> List<Text> {
  match kind {
    :names => ["Oslo", "oslo", "", " ", "東京", "!", `A\B & C#`, "Llanfairpwllgwyngyll", "1+1=2%"]
    :timetable => [
      "9:00,Oslo", "9:00,oslo,,cancelled", "", " ", "9.45,Paris", "9:45,Paris,4, 10", "9:4",
      "9:45,Paris,4,+10", `9:50,A\B & C#`,
    ]
  }
}

test "a link gets the notes that its lines would if typed, even when it's picked again and reloaded" {
  set_time_limit(120s)
  kind = each(Kind.all)
  var dice = random.new(each(1, 2))
  typist = open_window()
  typist.click(kind.label)
  for round in 0..8 {
    choices = lines_for(kind)
    lines = List.filled_by(1 + round % 4, _ => choices[dice.below(choices.size)])
    typist.type(kind.field, "")
    typist.paste(kind.field, lines.join("\n"))
    notes = typist.texts(css(".notes .note"))
    has_good_line = not typist.is_disabled("Copy a link")

    query = lines.map(line => line.percent_encode()).join(kind.between)
    tab = open_tab("/?{kind.query}={query}", browser: "friend")
    expect tab.is_visible("Shared") == has_good_line
    expect tab.is_visible("Nothing in the link could be shown.")
      == (not has_good_line and not lines.all(line => line.is_blank()))
    if has_good_line {
      shown = tab.texts(css(".names li"))
      expect tab.texts(css(".notes .note")) == notes
      for label in ["Trains", "Shared"] { tab.click(label) }
      tab.reload()
      expect tab.texts(css(".notes .note")) == notes and tab.texts(css(".names li")) == shown
    }

    tab.close()
  }
}

test "a link of both kinds has a note on the one that isn't shown" {
  (query, shown, note) = each(
    (
      "to=Oslo&timetable=9:00,Ely",
      "OSLO",
      "The link's timetable is left out, since it has names too.",
    ),
    ("to=!&timetable=9:00,Ely", "09:00, ELY", "“!” is left out, since none of it is on the flaps."),
  )
  tab = open_tab("/?{query}")
  for label in ["Trains", "Shared"] { tab.click(label) }
  tab.reload()
  expect tab.texts(css(".names li")) == [shown] and tab.texts(css(".notes .note")) == [note]
}
