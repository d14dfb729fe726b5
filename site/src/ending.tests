import test_tabs { css, open_tab }
import ./playing {
  allowance, fill_slip, is_on_desk, pin_line, request, return_to_heir, skip_to_wedding,
  trace_family,
}
import ./sample_saves { open_at }

with test_tabs

test "a flawless search returns the suitcase, tells the story, and closes the case" {
  set_time_limit(180s)
  tab = open_tab("/")
  trace_family(tab)
  return_to_heir(tab)
  expect tab.is_visible("Returned to Ruben Branoviets") and allowance(tab) == "3 requests left"
  expect tab.has_text(css(".thanks"), "we began as Brannowietz!")
  expect tab.count(css(".earned")) == 3 and tab.count(css(".leg")) == 7
  expect tab.texts(css(".story b")) == ["1884", "1886", "1890", "1891", "1892", "1898", "1914"]
  expect tab.texts(css(".event")) == [
    "Bruno and Olga leave Quillon for Belancre.",
    "They take rooms at The Green Lantern.",
    "Bruno marries Edda in Montaubry.",
    "The couple sail to Marisola. Olga stays.",
    "They bring little Ruben to Casteluna.",
    "After Bruno's death, Edda takes Ruben to Zelnograd.",
    "Ruben marries Una in Orlavets.",
  ]
  expect tab.texts(css(".story .handwritten")) == [
    "Madame Sorel writes Brannowiets.",
    "Notary Lisle writes Brannoviets.",
    "Father Ilarin writes Branoviets.",
  ]
  fill_slip(tab, "Gullwick", "1900")
  expect tab.is_disabled("Request this page") and tab.is_visible("This case is closed.")
  tab.click("Suitcase")
  tab.click("Take down the next suitcase")
  expect is_on_desk(tab, 2) and allowance(tab) == "10 requests left"
  tab.click("Shelves")
  expect tab.is_visible("No. 1, returned")
}

test "a closed case offers no name to pin and no hint, but its pages can still be read" {
  set_time_limit(120s)
  tab = open_at(1, 8)
  for (screen, names) in [("Pages", "td.name"), ("Letters", ".signature")] {
    tab.click(screen)
    expect tab.count(css(names)) >= 4 and tab.count(css("{names} button")) == 0
  }

  tab.click("Help")
  expect not tab.is_visible("Take a hint")
  tab.click("Back to the search")
  fill_slip(tab, "Belancre", "1884")
  tab.click("Read it again")
  expect tab.texts(css(".ledger h2")) == ["Belancre, 1884"] and allowance(tab) == "3 requests left"
}

test "the case can still be won after three wasted requests and two wrong claimants" {
  set_time_limit(180s)
  tab = open_tab("/")
  for year in 1900..1903 { request(tab, "Gullwick", year) }
  trace_family(tab)
  tab.click("Ruben Brannoreets")
  tab.click("Pin them together")
  expect tab.texts(css(".differs")) == ["No clerk's habit turns Branoviets into Brannoreets."]
  tab.click("Close")
  tab.click("Ruben Branoveets")
  tab.click("Pin them together")
  expect tab.texts(css(".differs")) == ["One was born in 1892, and the other in 1890."]
  tab.click("Close")
  return_to_heir(tab)
  expect allowance(tab) == "0 requests left"
    and tab.texts(css(".earned .title")) == ["No hint taken"]
}

test "a chain that skips five records, one of them read, earns every seal and the whole story" {
  set_time_limit(180s)
  tab = open_tab("/")
  request(tab, "Belancre", 1884)
  skip_to_wedding(tab)
  request(tab, "Orlavets", 1914)
  pin_line(tab, 15)
  tab.click("Read the letters")
  return_to_heir(tab)
  tab.reload()
  expect tab.is_visible("Returned to Ruben Branoviets") and allowance(tab) == "7 requests left"
  expect tab.count(css(".earned")) == 3 and tab.count(css(".event")) == 7
  expect tab.count(css(".gap")) == 0 and tab.texts(css(".tally")) == ["The chain is complete"]
}
