import ./grid { Frame }
import ./routes/briefs
import ./sketches { Scribble, calendar_in, fine, sketch, thursday, whole_map }

fn reasons_between(
  issued: DistrictGrid,
  now: DistrictGrid,
  local: Calendar = thursday,
) -> List<Text> {
  book = rulebook.standard()
  reasons(issued, wording.describe(issued, local, book), now, local, book)
    .map(reason => match reason {
      :threshold_crossed(threshold) => "{threshold.element.name} changed"
      :hazard_not_warned(hazard) => "new {hazard.text}"
      :hazard_gone(hazard) => "no more {hazard.text}"
      :warning_changed(hazard) => "other {hazard.text}"
      :figure_changed(named) => "figure for {named.part}"
    })
}

fn why(issued: [Str], now: [Str]) -> List<Text> { reasons_between(sketch(issued), sketch(now)) }

fn why_from_fine(now: Weather) -> List<Text> {
  reasons_between(sketch(["."]), whole_map([Frame { rows: [[now]] }]))
}

test "a threshold is crossed at its exact distance, in either direction" {
  expect why_from_fine(Weather { ..fine, temperature: 22.9 }) == []
  expect why_from_fine(Weather { ..fine, temperature: 17.1 }) == []
  expect why_from_fine(Weather { ..fine, temperature: 23 }) == ["temperature changed"]
  expect why_from_fine(Weather { ..fine, temperature: 17 }) == ["temperature changed"]
}

test "a small move counts if it crosses a listed level" {
  expect why_from_fine(Weather { ..fine, rain: 0.1 }) == []
  expect why_from_fine(Weather { ..fine, rain: 0.2 }) == ["rain changed"]
  expect why(["r"], ["."]) == ["rain changed"]
}

test "enough cells have to change in the same hour" {
  expect why([".....", "....."], [".....", "w...."]) == ["wind changed"]
  expect why(["......", "......"], [".w....", "w....."]) == []
}

test "changes don't cancel out" { expect why(["rr/.."], ["../rr"]) == ["rain changed"] }

test "one cell is enough if its hazard is new, moves, worsens or ends" {
  (calm, gale) = ("..../....", "G.../....")
  expect why(["w.../...."], [gale]) == ["new gales"]
  expect why([gale], ["G.../...G"]) == ["new gales"]
  expect why([gale, calm], [gale, gale]) == ["new gales"]
  expect why([gale], ["S.../...."]) == ["new storm-force winds"]
  expect why([gale], ["w.../...."]) == ["no more gales"]
}

test "a hazard that stays within its warning needs no amendment" {
  expect why(["G.../...."], ["GG../...."]) == []
}

test "a warning is amended if its hours, its place, its gaps or its patchiness would change" {
  (near, gale) = ("ww/ww", "Gw/ww")
  expect why([gale, gale], [near, gale]) == ["other gales"]
  expect why([gale, gale], [gale, near]) == ["other gales"]
  expect why(["GG/ww"], [gale]) == ["other gales"]
  expect why([gale, gale, gale], [gale, near, gale]) == ["other gales"]
  expect why([gale, near, gale], [gale, gale, gale]) == ["other gales"]
  expect why(["GGG/GGG"], ["Gww/wwG"]) == ["other gales"]
  expect why(["Gww/wwG"], ["GGG/GGG"]) == ["other gales"]
}

test "a warning that would read the same isn't amended" {
  // The north fills up, and so the gale comes to cover half of the district.
  expect why(["GwG/www"], ["GGG/www"]) == []
  expect why(["GGG/www"], ["GwG/www"]) == []
  expect why(["G", "w", "G", "G"], ["G", "G", "w", "G"]) == []
}

test "each hazard gets its own reason, and one that's unwarned or gone isn't also changed" {
  expect why(["Gw", "ww"], ["ww", "Gw"]) == ["new gales", "no more gales"]
  expect why(["Gc", "GF", "wF"], ["GF", "wF", "wF"]) == ["new frost", "other gales"]
  expect why(["GF", "GF"], ["GF", "wc"]) == ["other gales", "other frost"]
}

test "listing a hazard twice, or once again, amends nothing" {
  (once, drawn) = (rulebook.standard(), sketch(["G"]))
  twice = Rulebook { ..once, hazards: once.hazards + once.hazards }
  (before, after) = each((once, twice), (twice, once))
  expect reasons(drawn, wording.describe(drawn, thursday, before), drawn, thursday, after) == []
}

test "a grid that's just been issued needs no amendment" (scribble: Scribble) {
  expect reasons_between(scribble.to_grid(), scribble.to_grid()) == []
}

test "a hazard that starts an hour sooner, or spreads to the next quarter, is amended" {
  (near, gale) = ("ww/ww", "Gw/ww")
  expect why([near, gale, near], [gale, gale, near]) == ["new gales"]
  expect why([near, gale, near], [near, gale, gale]) == ["new gales"]
  expect why([gale], [each("GG/ww", "Gw/Gw", "Gw/wG")]) == ["new gales"]
  expect why(["GG/ww"], ["GG/Gw"]) == ["new gales"]
}

// A day, a night and an hour of the next day, on ten cells. It's 20 degrees but for these hours of
// the first cell, which is too few to cross a threshold.
fn with_spots(spots: [(Int, weather.Temperature)]) -> DistrictGrid {
  var frames = List.filled(25, Frame { rows: [List.filled(10, fine)] })
  for (hour, temperature) in spots { frames[hour].rows[0][0].temperature = temperature }
  whole_map(frames)
}

fn why_spots(
  issued: [(Int, weather.Temperature)],
  now: [(Int, weather.Temperature)],
) -> List<Text> {
  reasons_between(
    with_spots(issued),
    with_spots(now),
    calendar_in("UTC", "2099-01-01T06:00:00Z", 25),
  )
}

test "a figure is amended when either end has moved far enough, in whole degrees" {
  expect why_spots([], [(3, 22.4), (15, 17.5)]) == []
  expect why_spots([], [(3, 22.5)]) == ["figure for Thursday"]
  expect why_spots([(3, 22.5)], [(3, 20.4)]) == ["figure for Thursday"]
  expect why_spots([], [(15, 17.4)]) == ["figure for Thursday night"]
  expect why_spots([(3, 20.5)], [(3, 23.4)]) == []
}

test "each part whose figure has moved is named once, even if both ends have" {
  expect why_spots([], [(3, 25), (4, 26), (15, 10)])
    == ["figure for Thursday", "figure for Thursday night"]
  hot = sketch(List<Str>.filled(25, "hhhhhhhhhh"))
  expect reasons_between(with_spots([]), hot, calendar_in("UTC", "2099-01-01T06:00:00Z", 25))
    == ["temperature changed", "figure for Thursday", "figure for Thursday night"]
}

test "a cool hour by day, a warm one by night, or any in a part that's cut short moves no figure" {
  expect why_spots([], [(3, 10), (15, 30), (24, 30)]) == []
}

test "a week's warning that was issued with no dates keeps its briefs, and isn't amended" {
  (drawn, book) = (sketch(List<Str>.filled(168, "G")), rulebook.standard())
  local = calendar_in("Europe/London", "2099-03-01T06:00:00Z", 168)
  var issued = wording.describe(drawn, local, book)
  issued.text = issued.text.replace(" 1 March", "").replace(" 8 March", "")
  expect reasons(drawn, issued, drawn, local, book) == []
  expect briefs.brief_of(issued, issued.parts[6])
    == "Warning: gales from 06:00 Sunday to 06:00 Sunday GMT. Wednesday: Dry. Strong winds. High 20."
}
