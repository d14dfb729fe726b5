// What a verdict's first reason says of two spellings.
import test_tabs { BrowserTab, css, open_tab }
import ./playing { pick_line, pin_to, request, skip_to_wedding, stamp }
import ./sample_saves { open_at }

with test_tabs

fn ticked(tab: BrowserTab) -> List<Text> { tab.texts(css(".findings .agrees:first-child")) }

fn dashed(tab: BrowserTab) -> List<Text> { tab.texts(css(".findings .says_nothing:first-child")) }

test "in No. 2, a rival's spelling gets a dash, since no clerk turns ou back into au" {
  set_time_limit(120s)
  tab = open_at(2, 7)
  tab.click("Letters")
  tab.click("Hanna Yelshauk")
  pin_to(tab, "Hanna · Orlavets, 1916")
  expect dashed(tab)
    == ["These come from one surname, but no run of clerks turns Yelshouc into Yelshauk."]
  expect stamp(tab) == ["Unproven"] and tab.has_text(css(".summary"), "also fits 2 namesakes.")
  tab.click("Close")
  tab.click("Hanna Yelshouc")
  pin_to(tab, "Hanna · Orlavets, 1916")
  expect stamp(tab) == ["Pinned"] and ticked(tab) == ["Both are called Hanna Yelshouc."]
  tab.click("Return the suitcase")
  expect tab.count(css(".earned")) == 3
}

test "the clerks work forward in time, whichever record was pinned first" {
  set_time_limit(120s)
  tab = open_tab("/")
  skip_to_wedding(tab)
  request(tab, "Belancre", 1884)
  pick_line(tab, 5)
  pin_to(tab, "Bruno · Montaubry, 1890")
  expect stamp(tab) == ["Pinned"]
  expect ticked(tab) == ["Brannoviets and Brannowietz are one name, by the clerks' habits."]
  tab.click("Close")
  request(tab, "Marisola", 1891)
  tab.click("Bruno Branoweetz")
  pin_to(tab, "Bruno · Montaubry, 1890")
  expect stamp(tab) == ["Refused"]
  expect tab.texts(css(".differs")) == ["One is a hatter, and the other a tailor."]
  expect dashed(tab)
    == ["These come from one surname, but no run of clerks turns Brannoviets into Branoweetz."]
}
