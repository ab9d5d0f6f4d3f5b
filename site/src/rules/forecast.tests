import ./duel { Heading, PencilId }
import ./layout { Layout }
import ./sharpening { Strength }

fn opening(pencil: PencilId, heading: Heading, strength: Strength) -> Ending? {
  forecast(Duel(:lunch, :red), Flick { pencil, spot: 0, heading, strength })?.ending
}

expect opening(1, 0, 20) == Ending.rests
expect opening(1, 0, 60) == Ending.knocks
expect opening(0, 180, 60) == Ending.falls
expect opening(2, 341, 100) == Ending.slides_on
expect opening(3, 0, 20) is none

test "a forecast of resting or falling comes true" (layout: Layout, flick: Flick) {
  var duel = Duel(layout, if flick.pencil < 3 { :red } else { :blue })
  expected = forecast(duel, flick) else panic("an opening flick is always allowed")
  expect duel.flick(flick)
  duel.settle()
  if expected.ending is :rests | :falls { expect duel.pencils[flick.pencil] == expected.last }
}
