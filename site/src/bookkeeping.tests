// Steps that the page tests share on the logbook's screen.
import test_tabs { BrowserTab, css }

// This goes to the logbook, and stays there.
pub fn strike_out_entry(tab: BrowserTab, number: Int) {
  tab.click("Logbook")
  tab.click("Strike out no. {number}")
  tab.click("Strike it out")
}

// The entries' Miss column, from the top.
pub fn misses(tab: BrowserTab) -> List<Text> { tab.texts(css("tbody td:nth-child(7)")) }

// Each row of the table of voyages, from the top.
pub fn voyage_rows(tab: BrowserTab) -> List<Text> { tab.texts(css(".voyages tbody tr")) }
