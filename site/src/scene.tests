// These pause the page before its first tick, so they know exactly what it ought to show.
import math { tau }
import shading { Vec2, direction, vec2 }
import test_tabs { BrowserTab, css }
import ./browsing { map_box }
import ./crowd { Figure }
import ./experiments { first_cell }
import ./molecules { Molecule }
import ./pictures { color_on_map, look, looks_like, open_cell }
import ./stations { Station }
import ./transit

with test_tabs

// Whether no other bead is close enough to cover any of this place.
fn is_clear(at: Vec2, figures: [Figure]) -> Bool {
  figures.sum(figure => figure.places.count(place => (place - at).length() < 10)) == 1
}

fn has_rim(tab: BrowserTab, center: Vec2) -> Bool {
  [F32(7), 8, 9].any(
    reach => looks_like(color_on_map(tab, center + vec2(reach, 0)), colors.spent, slack: 40)
  )
}

test "every bead is drawn in its place and its color, whether it's riding, waiting or leaving" {
  set_time_limit(8m)
  tab = open_cell(is_paused: true)
  life = first_cell()
  figures = Crowd(life).figures
  var checked = 0
  for figure in figures {
    if figure.opacity < 1 or figure.molecule.substance.is_carrier() { continue }
    for k, bead in figure.molecule.beads {
      if not is_clear(figure.places[k], figures) { continue }
      color = if bead.kind.meal == 1 { colors.dye } else { colors.of_element(bead.kind.element) }
      expect looks_like(color_on_map(tab, figure.places[k]), color, slack: 50)
      checked += 1
    }
  }

  expect checked > 150
}

test "a charged carrier is drawn solid and a spent one hollow, and the gauge counts them" {
  set_time_limit(8m)
  tab = open_cell(is_paused: true)
  life = first_cell()
  figures = Crowd(life).figures
  carriers = figures.filter(
    figure => figure.molecule.substance.is_carrier() and is_clear(figure.places[0], figures)
  )
  expect carriers.size >= 16
  for carrier in carriers {
    at = carrier.places[0]
    if carrier.molecule.substance == :charged {
      expect color_on_map(tab, at).r > 240
    } else {
      expect color_on_map(tab, at).r < 110 and has_rim(tab, at)
    }
  }

  for k in 0..24 {
    at = transit.pool + direction((F32(k) - 5.5) / 24 * tau) * pool.radius
    if figures.any(figure => (figure.places[0] - at).length() < 16) { continue }
    expect looks_like(color_on_map(tab, at), colors.charge) == (k < life.cell.carriers().charged)
  }
}

test "each station's button lies over its ring, and its label gives its real status" {
  set_time_limit(8m)
  tab = open_cell(is_paused: true)
  life = first_cell()
  map = map_box(tab)
  for station in Station.all {
    button = tab.bounding_box(css("#stop-{station.name} .ring"))
    center =
      vec2(F32(button.x + button.width / 2.0 - map.x), F32(button.y + button.height / 2.0 - map.y))
    expect (center * (transit.size.x / F32(map.width)) - transit.stop(station)).length() < 2

    words: List<Text> = if life.status(station) is :idle(lacking, _) {
      ["short of {lacking.label}"]
    } else {
      []
    }

    expect tab.texts(css("#stop-{station.name} small")) == words

    color = if words.is_empty() { colors.paper } else { colors.idle }
    rim = List.filled_by(6, k => transit.stop(station) + direction(F32(k)) * 22)
    expect rim.count(at => looks_like(color_on_map(tab, at), color)) >= 3
  }
}

test "a wire runs from the pool to the Opener, and each store has its sac" {
  set_time_limit(8m)
  tab = open_cell(is_paused: true)
  wire = transit.way_in(:opener, :charged)
  stretch = List.filled_by(30, k => color_on_map(tab, wire.at(0.7 + F32(k) * 0.003)))
  expect 4 <= stretch.count(seen => seen.r > seen.b) <= 20

  sac = color_on_map(tab, transit.platform(:fat) + vec2(55, -52))
  expect sac.r > sac.g
}

test "a molecule has a dark casing, which sets it off from its track" {
  set_time_limit(8m)
  tab = open_cell(width: 1760, height: 900, is_paused: true)
  soot = Crowd(first_cell()).figures
      .first_where(figure => figure.molecule.substance == :soot and figure.places[0].y < 500)
    else panic("no loose carbon is on its way down from the Clipper")
  (casing, track) = (
    color_on_map(tab, soot.places[0] + vec2(0, 6.3)),
    color_on_map(tab, soot.places[0] + vec2(0, 10)),
  )
  expect casing.b + 40 < track.b
}

// Whether the first of its beads that nothing else covers is drawn, if it has one.
fn is_drawn(tab: BrowserTab, figure: Figure, figures: [Figure]) -> Bool? {
  k = try figure.places.find_where(place => is_clear(place, figures))
  bead = figure.molecule.beads[k]
  color = if bead.kind.meal == 1 { colors.dye } else { colors.of_element(bead.kind.element) }
  looks_like(color_on_map(tab, figure.places[k]), color, slack: 50)
}

test "a paused picture has all but what has been swept, whether that was before the pause or after" {
  set_time_limit(8m)
  is_paused_first = each(true, false)
  tab = open_cell(is_paused: true)
  var life = first_cell(), swept = List<Molecule>()
  figures = Crowd(life).figures
  for stations in Station.all.chunks(5) {
    for station in stations {
      waiting = copy life.cell.waiting
      _ = life.sweep(station)
      swept.append(waiting.filter(molecule => not life.cell.waiting.has(molecule)))

      // No time passes between these.
      if not is_paused_first { tab.click("Play") }
      for button in [station.label, "Sweep", "Pause"] { tab.click(button) }
    }

    look(tab)
    for figure in figures {
      if figure.opacity < 1 or figure.molecule.substance.is_carrier() { continue }
      is_seen = is_drawn(tab, figure, figures) else continue
      expect is_seen == not swept.has(figure.molecule)
    }
  }

  // Some of what stays is exhaust, which is drifting out just as a swept molecule would.
  expect swept.size >= 15 and first_cell().departures.size >= 3
}
