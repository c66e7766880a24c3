// Using the page, and reading what it shows.
import test_tabs { BrowserTab, css }

pub const for_anyone: List<Text> = [
  "/", "/practice", "/learn", "/forgot-password", "/reset", "/nowhere",
]

pub const for_players: List<Text> =
  for_anyone + ["/matches/ID", "/standings", "/account", "/tournaments", "/tournaments/CUP"]

pub const for_hosts: List<Text> = for_players + ["/host", "/people", "/tournaments/new"]

pub fn insert(tab: BrowserTab, degrees: Int, gap: Str) {
  tab.click("{degrees}° filter")
  tab.click(gap)
  tab.click("Insert")
}

pub fn reading(tab: BrowserTab) -> Text { tab.texts(css(".reading")).join(" ") }

// The bench's filters from the lamp's end, with a ? for each that's face down.
pub fn on_bench(tab: BrowserTab) -> Text {
  tab.texts(css(".angle")).join(" ").replace("face down", "?")
}

pub fn news(tab: BrowserTab) -> Text { tab.texts(css(".scoreboard hgroup > *")).join(": ") }

// Opens the confirmation, and returns what it says about matches.
pub fn ask_to_stop(desk: BrowserTab) -> Text {
  desk.click("Stop the tournament")
  desk.texts(css("dialog p")).join("").cut_text(" The tournament will keep its table").0
}
