import test_tabs { css, open_tab, role }
import ./playing { allowance, fill_slip, is_on_desk, request, take_down }

with test_tabs

test "a town picked on the chart and a year bring that page, for one request" {
  tab = open_tab("/")
  tab.click("Pages")
  tab.click("Choose a town and a year")
  tab.click(role(:button, "Belancre"))
  tab.type("Year", "1884")
  tab.click("Request this page")
  expect allowance(tab) == "9 requests left" and tab.count(css(".ticket.spent")) == 1
  expect tab.texts(css(".ledger h2")) == ["Belancre, 1884"]
  expect tab.has_text(css(".clerk"), "who writes c for k and ou for au")
  expect tab.texts(css("td.date"))[2] == "25 Aug"
  expect tab.texts(css("td.name"))[4..6] == ["Bruno Brannowietz", "Olga Brannowietz"]
  expect tab.texts(css("td.standing"))[4..6] == ["head", "sister"]
  expect tab.texts(css("td.age"))[4..6] == ["22", "23"]
  expect tab.texts(css("td.trade"))[4..6] == ["hatter", "glover"]
  expect tab.texts(css(".line .remark"))[2] == "Went inland to lodge 2 years later."
}

test "a page that's already held is free" {
  tab = open_tab("/")
  request(tab, "Belancre", 1884)
  request(tab, "Thrumley", 1924)
  fill_slip(tab, "Belancre", "1884")
  tab.click("Read it again")
  expect allowance(tab) == "8 requests left" and tab.texts(css(".ledger h2")) == ["Belancre, 1884"]
  tab.click(role(:button, "Thrumley, 1924"))
  expect tab.texts(css(".ledger h2")) == ["Thrumley, 1924"]
}

test "the slip names a town's book, and brings a held page with no requests left, spaces and all" {
  set_time_limit(180s)
  tab = open_tab("/")
  fill_slip(tab, "Belancre", "")
  expect tab.texts(css(".terms")) == ["Passenger list, kept at Salt Pier."]
  for year in 1900..=1909 { request(tab, "Gullwick", year) }
  fill_slip(tab, "Gullwick", " 1903 ")
  expect tab.texts(css(".terms")) == ["You already have this page, so it's free."]
  tab.click("Read it again")
  expect tab.texts(css(".ledger h2")) == ["Gullwick, 1903"] and allowance(tab) == "0 requests left"
}

test "a year outside the books can't be sent" {
  tab = open_tab("/")
  for year in ["1879", "1925", "soon"] {
    fill_slip(tab, "Belancre", year)
    tab.press("enter")
    expect tab.is_disabled("Request this page") and allowance(tab) == "10 requests left"
    expect tab.is_visible("The books run from 1880 to 1924.")
  }
}

test "a half-filled slip outlasts a look at the suitcase" {
  tab = open_tab("/")
  fill_slip(tab, "Belancre", "18")
  tab.click("Suitcase")
  tab.click("Map")
  expect tab.value("Year") == "18"
    and tab.attribute(role(:button, "Belancre"), "aria-pressed") == "true"
}

test "neither a second tab nor a reload gives an eleventh request" {
  set_time_limit(180s)
  both = [open_tab("/"), open_tab("/")]
  for turn in 0..9 { request(both[turn % 2], "Gullwick", 1900 + turn) }
  fill_slip(both[1], "Belancre", "1884")
  request(both[0], "Gullwick", 1920)
  expect both[1].is_disabled("Request this page")
    and both[1].is_visible("You have no requests left.")
  both[0].reload()
  expect allowance(both[0]) == "0 requests left"
}

test "a slip that was filled in for one suitcase can't be sent for another" {
  set_time_limit(120s)
  (tab, other) = (open_tab("/"), open_tab("/"))
  fill_slip(tab, "Belancre", "1884")
  expect tab.is_enabled("Request this page")
  take_down(other, "No. 2, not begun")
  expect is_on_desk(tab, 2) and tab.is_disabled("Request this page")
}
