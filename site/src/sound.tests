import test_tabs { BrowserTab }
import ./helpers/games { motley, motley_spots }
import ./helpers/presses { open_game }
import ./rules/knock { Voice }

data Earpiece {}

Earpiece is Speaker {
  fn play(self, _tone: Tone) {}
}

with test_tabs, Speaker = Earpiece {}

fn tones_of(tab: BrowserTab, button: Str) -> List<Tone> {
  earlier = Speaker.play.calls.size
  tab.click(button)
  Speaker.play.calls[earlier..].map(call => call.args.tone)
}

// How a listener would name a knock. The mallet's own tick is too short to count.
fn sounds_like(tones: [Tone]) -> Voice? {
  notes = tones.filter(tone => tone.seconds > 0.03 and tone.loudness > 0.1)
  if notes.is_empty() { return none }
  if notes.count(note => note.delay > 0.0) >= 3 { return :rattle }
  (is_high, lingers) =
    (notes.all(note => note.hertz > 400.0), notes.all(note => note.seconds > 0.3))
  match (is_high, lingers) {
    (true, true) => :ring
    (false, true) => :hollow
    (false, false) => :thud
    (true, false) => none
  }
}

test "each knock sounds like its name" {
  tab = open_game(motley)
  for (spot, voice) in motley_spots {
    expect sounds_like(tones_of(tab, "Knock at {spot}")) == voice
  }
}

test "more food gives a deeper note" {
  tab = open_game(motley)

  // Both thud, with one dot and then with two.
  (lean, rich) = (tones_of(tab, "Knock at bottom 2"), tones_of(tab, "Knock at top 4"))
  expect sounds_like(lean) == :thud and sounds_like(rich) == :thud
  expect rich[rich.size - 1].hertz < lean[lean.size - 1].hertz
}

test "a knock that's refused or muted makes no sound" {
  tab = open_game(motley)
  for number in 1..=5 { expect not tones_of(tab, "Knock at top {number}").is_empty() }
  expect tones_of(tab, "Knock at top 6").is_empty()
  tab.click("Mute")
  expect tones_of(tab, "Knock at top 1").is_empty()
  tab.click("Mute")
  expect not tones_of(tab, "Knock at top 1").is_empty()
}
