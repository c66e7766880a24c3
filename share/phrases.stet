// Wording that both the server and the page use.

pub const stopping_own_match =
  "You can't stop a tournament while you're playing one of its matches."

// As in "ann, bo and cy".
pub fn listed(names: [Text]) -> Text {
  if names.size < 2 { return names.join("") }
  "{names[..names.size - 1].join(", ")} and {names[names.size - 1]}"
}

expect listed(["ann"]) == "ann" and listed(["ann", "bo", "cy"]) == "ann, bo and cy"
