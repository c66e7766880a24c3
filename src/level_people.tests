// The order of people who are level.
import random
import test_tabs { BrowserTab, css, open_blank_tab }
import unicode
import server/scenarios { TestClient, wait }
import ../share/phrases { listed }
import ./main { play }
import ./names { key_of }
import ./standings
import ./helpers/accounts { rename }
import ./helpers/evening { Evening, entered, open_tournament, play_through, resign, start_heat }
import ./helpers/page { column }
import ./helpers/pairing { pair_by_name }

with scenarios, test_tabs

// They're entered in this order, and their mailboxes are p0, p1 and so on.
fn entered_as(names: [Text]) -> Evening {
  evening = entered(List.filled_by(names.size, i => "p{i}"))
  var people = Map<Text, TestClient>()
  for i, name in names {
    rename(evening.person("p{i}"), name)
    people[name] = evening.person("p{i}")
  }

  Evening { ..evening, people }
}

test "level people go by name in the table, the grid, the winners and the standings" {
  set_time_limit(5m)
  play(() => {
    in_order: List<Text> = ["ann", "Bo", "cy", "de Vries", "Émile", "Zed"]
    evening = entered_as(in_order.reversed())
    tab = open_tournament(evening.host, evening)
    expect tab.texts(css(".entrant b")) == in_order
    expect tab.texts(css(".row-name")).join(" ") == "1. ann 2. Bo 3. cy 4. de Vries 5. Émile 6. Zed"
    expect column(tab, "Table", 1) == "1,1,1,1,1,1"

    play_through(evening, [])
    wait(2s)
    expect tab.is_visible("ann, Bo, cy, de Vries, Émile and Zed won.")
    tables: List<(Text, Text)> = [
      ("/tournaments/{evening.id}", "Table"),
      ("/standings", "Standings"),
    ]
    for (address, label) in tables {
      tab.visit(address)
      expect tab.texts(css("tbody b")) == in_order
      expect column(tab, label, 1) == "1,1,1,1,1,1" and column(tab, label, 3) == "5,5,5,5,5,5"
    }

    _ = pair_by_name(evening.host, "p0", "p5")
    resign(evening, "ann")
    wait(2s)
    expect tab.texts(css("tbody b")) == ["Zed", "ann", "Bo", "cy", "de Vries", "Émile"]
    expect column(tab, "Standings", 1) == "1,2,2,2,2,2"
  })
}

test "numbers in names go by their value" {
  play(() => {
    evening = entered(["p10", "p2", "p1"])
    expect open_tournament(evening.host, evening).texts(css(".entrant b")) == ["p1", "p2", "p10"]
  })
}

test "a refused heat names people in that order too" {
  play(() => {
    evening = entered_as(["cy", "Zed", "ann"])
    _ = pair_by_name(evening.host, "p1", "p2")
    expect start_heat(evening) fails e and e.message == "ann and Zed are still in another match."
  })
}

// Ways to type the same letter, or to begin a name. The letters are in alphabetical order.
const spellings: List<List<Text>> = [
  ["a", "A", "å", "Á", "a\u{308}"],
  ["e", "É"],
  ["l", "Ł"],
  ["o", "Ø", "Ö"],
  ["z", "Ž"],
]

const margins: List<Text> = ["", "", " ", "\u{A0}"]

test "however names are typed, every list has one alphabetical order for everyone" {
  set_time_limit(10m)
  var rng = random.new(u64(each(0..40)))

  // Each name as it's typed, and the numbers of its letters.
  var letters_of = Map<Text, List<Int>>()
  while letters_of.size < 4 {
    letters = List.filled_by(1 + rng.below(2), _ => rng.below(spellings.size))
    name = letters.map(it => spellings[it][rng.below(spellings[it].size)]).join("")
    if not letters_of.keys().any(other => key_of(other) == key_of(name)) {
      letters_of[name] = letters
    }
  }

  typed = letters_of.keys().map(name => "{margins[rng.below(margins.size)]}{name}")
  play(() => {
    evening = entered_as(typed)
    play_through(evening, [])
    in_order = evening.host.send(Server.standings.list()).map(it => Text(unicode.trim(it.name)))
    letters = in_order.map(name => copy (letters_of.get(name) else never))
    expect letters == letters_of.values().sorted()

    // Swedish puts å and ö after z.
    for (person, language) in [(evening.host, "en"), (evening.person(typed[0]), "sv")] {
      person.open_tab("/", browser: language).close()  // This gives that browser their cookies.
      tab = open_blank_tab(language)
      tab.set_language(language)
      tab.visit("/tournaments/{evening.id}")
      expect shown(tab, ".entrant b") == in_order
      expect shown(tab, ".row-name") == List.filled_by(4, i => "{i + 1}. {in_order[i]}")
      expect shown(tab, ".conclusion") == ["{listed(in_order)} won."]
      tab.visit("/standings")
      expect shown(tab, "tbody b") == in_order
    }
  })
}

// These elements' words, however they're spaced.
fn shown(tab: BrowserTab, selector: Str) -> List<Text> {
  tab.texts(css(selector)).map(it => unicode.words(it).join(" "))
}
