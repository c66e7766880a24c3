// Using the page, and reading what it shows.
import test_tabs { BrowserTab, css }

// The screens that each kind of person may open. `fill_in` puts ids in their addresses.
pub const for_anyone: List<Text> = [
  "/", "/practice", "/learn", "/forgot-password", "/reset", "/nowhere",
]

pub const for_players: List<Text> =
  for_anyone + ["/matches/ID", "/standings", "/account", "/tournaments", "/tournaments/CUP"]

pub const for_hosts: List<Text> = for_players + ["/host", "/people", "/tournaments/new"]

pub fn fill_in(address: Str, match_id: Str = "ID", cup: Str = "CUP") -> Text {
  address.replace("ID", match_id).replace("CUP", cup)
}

pub fn insert(tab: BrowserTab, degrees: Int, gap: Str) {
  tab.click("{degrees}° filter")
  tab.click(gap)
  tab.click("Insert")
}

pub fn reading(tab: BrowserTab) -> Text { tab.texts(css(".reading")).join(" ") }

// The bench's filters from the lamp's end, with a ? for each that's face down.
pub fn on_bench(tab: BrowserTab) -> Text {
  tab.texts(css(".angle")).join(" ").replace("face down", "?")
}

pub fn news(tab: BrowserTab) -> Text { tab.texts(css(".scoreboard hgroup > *")).join(": ") }

// The words of each warning toast, without its button.
pub fn notices(office: BrowserTab) -> List<Text> {
  office.texts(css(".toasts [data-kind=warning]")).map(it => it.replace(" ×", ""))
}

// Opens a stop's confirmation, and returns what it says about matches.
pub fn ask_to_stop(desk: BrowserTab) -> Text {
  desk.click("Stop the tournament")
  desk.texts(css("dialog p")).join("").cut_text(" The tournament will keep its table").0
}

// Each row of the table that has this label.
pub fn rows(tab: BrowserTab, label: Str) -> List<Text> {
  List.filled_by(tab.count(css(rows_of(label))), i => {
    tab.texts(css("{rows_of(label)}:nth-child({i + 1}) > *")).join(" | ")
  })
}

// One of that table's columns, which count from 1.
pub fn column(tab: BrowserTab, label: Str, number: Int) -> Text {
  tab.texts(css("{rows_of(label)} > :nth-child({number})")).join(",")
}

fn rows_of(label: Str) -> Text { "table[aria-label='{label}'] tbody tr" }
