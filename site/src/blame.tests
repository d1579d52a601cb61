import ./causes { find, lacked_by }
import ./enzymes { Dial }
import ./helpers { named_lack, run_for }
import ./metabolism { Food, Metabolism }
import ./molecules { Substance }
import ./stations { Station }

test "a shortage can be traced to a drip" {
  var life = Metabolism.settled()
  life.set_drip(:sugar, :closed)
  run_for(edit life, 20)
  expect explain(find(life, :splitter))
    == "It waits on the Opener, which waits on the sugar drip, which is closed."
}

test "a long chain is told in order" {
  var life = Metabolism(1)
  life.set_drip(:sugar, :closed)
  expect explain(find(life, :clipper))
    == "It waits on the Splitter, which waits on the Opener, which waits on the sugar drip, which is closed."
}

test "the other closures are listed after the nearest" {
  var life = Metabolism(1)
  for station in [Station.melter, :opener, :shredder] { life.turn(station, :closed) }
  life.set_drip(:amino, :closed)
  expect explain(find(life, :joiner))
    == "It waits on the Melter, which is closed. It also waits on the Opener, the amino drip and the Shredder, which are closed. The Clipper is open, and can also give fuel."
}

test "two open suppliers are joined by an and" {
  var life = Metabolism(1)
  life.turn(:clipper, :closed)
  life.turn(:motor, :fast)
  while named_lack(life, :furnace) != :soot { life.run(1) }
  expect explain(find(life, :furnace))
    == "It waits on the Clipper, which is closed. The Trimmer and the Shaver are open, and can also give loose carbon."
}

test "the station that's asked about isn't offered to itself, though it's offered to others" {
  var life = Metabolism(1)
  life.set_drip(:amino, :closed)
  expect explain(find(life, :shredder))
    == "It waits on the Weaver, which waits on the amino drip, which is closed."
  expect explain(find(life, :weaver))
    == "It waits on the amino drip, which is closed. The Shredder is open, and can also give aminos."
}

// The sentence about who else could give this, by looking at every dial.
fn offer_of(life: Metabolism, substance: Substance, asked_about: Station) -> Text {
  var names = List<Text>()
  if substance == :sugar and life.drip(:sugar) != :closed { names.push("sugar drip") }
  if substance == :amino and life.drip(:amino) != :closed { names.push("amino drip") }
  for maker in Station.all {
    if maker == asked_about { continue }
    if maker.makes(substance) > 0 and life.dial(maker) != :closed { names.push(maker.label) }
  }

  ending = "open, and can also give {substance.label}."
  match names {
    [] => ""
    [only] => " The {only} is {ending}"
    else =>
      " The {names[..names.size - 1].join(", the ")} and the {names[names.size - 1]} are {ending}"
  }
}

test "the panel ends with each other open supplier of what the nearest closure would give, in order" (
  turns: List<(Station, Dial)>,
  sugar: Dial,
  amino: Dial,
  ticks: u8,
) {
  var life = Metabolism(1)
  for (station, dial) in turns { life.turn(station, dial) }
  life.set_drip(:sugar, sugar)
  life.set_drip(:amino, amino)
  life.run(Int(ticks) * 4)
  for station in Station.all {
    causes = find(life, station)
    told = explain(causes) else continue
    lacking = lacked_by(life, causes[0].through.last() else station)
        .first_where(substance => match causes[0].culprit {
          :station(culprit) => culprit.makes(substance) > 0
          :drip(food) => food.supply == substance
        })
      else panic("it waits on the culprit")
    expect told.ends_with("closed.{offer_of(life, lacking, station)}")
  }
}
