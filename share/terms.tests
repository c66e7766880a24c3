// Seat one's verdict, and then seat two's.
fn verdicts(ending: Ending) -> Text {
  Seat.all.map(seat => Text(ending.verdict_for(seat)?.name else "-")).join(" ")
}

test verdicts {
  :played_out(Finishes { one: 2, two: 0 }) => "won lost"
  :played_out(Finishes { one: 0, two: 0 }) => "drew drew"
  :resigned(:one)                          => "lost won"
  :timed_out(:two)                         => "won lost"
  :did_not_play(:one)                      => "- -"
  :called_off                              => "- -"
}
