import random
import test_tabs { BrowserTab, open_tab }
import ./helpers { Silence }
import ./speaker { Speaker }

with test_tabs, Speaker = Silence {}

const field = "Your destinations, one on each line"

type Step = add_name | pick | reload | follow_link

// This doesn't look at the drums, so it needs few frames.
fn open_window() -> BrowserTab {
  tab = open_tab("/")
  tab.set_frame_rate(1)
  tab
}

fn own_names(tab: BrowserTab) -> List<Text> {
  tab.click("Your own")
  tab.value(field).words().list().map(name => copy name)
}

// Pages are slow to open, so this draws a few long sessions and not many short ones.
test "whatever is done in two tabs, the visitor's list has every name that they added" {
  set_time_limit(240s)
  var dice = random.new(each(1, 2, 3)), added = List<Text>()
  tabs = [open_window(), open_window()]
  for _ in 0..30 {
    tab = tabs[dice.below(2)]
    match Step.all[dice.below(Step.all.size)] {
      :add_name => {
        expect own_names(tab) == added
        added.push("N{added.size}")
        tab.type(field, added.join("\n"))
      }
      :pick => tab.click(Route.all[dice.below(Route.all.size)].label)
      :reload => tab.reload()
      :follow_link => tab.visit("/?to=Oslo,Rome")
    }
  }

  for tab in [tabs[0], tabs[1], open_window()] { expect own_names(tab) == added }
}
