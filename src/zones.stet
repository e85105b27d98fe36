// The lab's error zones: reading them from JSON, checking them, and finding a point's zone.
import json { Json }
import unicode
import ./amounts { Amount }
import ./geometry { Point }
import ./overlaps { stay_outside_each_other }
import ./polygons { Polygon, has_shape, is_covered, is_on_border }
import ./units { LogUnits, Scale, Scales }

pub data Zone { name: Text, meaning: Text, polygons: List<Polygon> }

// The zones go from the least serious to the most, so a zone's position is its severity. Their
// corners have been multiplied by `scales.zones`.
pub type Grid {
  pub readonly unit: Text,
  pub readonly scales: Scales,
  pub readonly zones: List<Zone>,
}
  claim have_no_overlap(polygons_of(@zones))
  claim have_distinct_names(@zones)

// Spaces around a name can't be seen on the chart, so they don't tell two zones apart.
spec fn have_distinct_names(zones: [Zone]) -> Bool {
  every j in 0..zones.size {
    every i in 0..j { unicode.trim(zones[i].name) != unicode.trim(zones[j].name) }
  }
}

spec fn polygons_of(zones: [Zone]) -> [Polygon] { zones.flat_map(zone => zone.polygons) }

// This is of any two polygons, whether they're in one zone or in two.
spec fn have_no_overlap(polygons: [Polygon]) -> Bool {
  every j in 0..polygons.size {
    every i in 0..j {
      overlaps.find_overlap(polygons[i], polygons[j]) is none
        and stay_outside_each_other(polygons[i], polygons[j])
    }
  }
}

pub type Name = Text where not it.is_blank(), "can't be blank"
type Outlines = List<List<(Amount, Amount)>> where it.size > 0, "needs at least one polygon"
type ZoneEntries = List<ZoneEntry> where it.size > 0, "needs at least one zone"

data ZoneEntry is Json { name: Name, meaning: Text = "", polygons: Outlines }
data GridFile is Json { unit: Name, zones: ZoneEntries }

// One of a zone's polygons, counted from 1.
pub data Place { zone: Text, number: Int }

pub type GridError =
  | bad_json(Text)
  | unknown_unit(Text)
  | repeated_name(Text)
  | too_large_to_convert(Place, Amount)
  | bad_polygon(Place, reason: Text)
  | overlap(Place, Place, reason: Text)

fn Place.text(self) -> Text { "polygon {@number} of zone {@zone}" }

pub GridError is Shown {
  fn text(self) -> Text {
    match self {
      :bad_json(reason) => reason
      :unknown_unit(unit) =>
        "the unit is \"{unit}\", but must be mg/dL or mmol/L if a log's is given"
      :repeated_name(name) => "two zones are named {name}"
      :too_large_to_convert(place, amount) => "{place.text()}: {units.too_large_text(amount)}"
      :bad_polygon(place, reason) => "{place.text()}: {reason}"
      :overlap(a, b, reason) => "{a.text()} overlaps {b.text()}: {reason}"
    }
  }
}

spec fn follows_outline(polygon: Polygon, outline: [(Amount, Amount)], scale: Scale) -> Bool {
  (every (x, y) in outline { units.fits(x, scale) and units.fits(y, scale) })
    and has_shape(polygon, outline.map(((x, y)) => Point {
      x: units.scaled(x, scale),
      y: units.scaled(y, scale),
    }))
}

spec fn is_as_written(zone: Zone, entry: ZoneEntry, scale: Scale) -> Bool {
  zone.name == entry.name
    and zone.meaning == entry.meaning
    and zone.polygons.size == entry.polygons.size
    and every at, polygon in zone.polygons { follows_outline(polygon, entry.polygons[at], scale) }
}

fn build_polygon(outline: [(Amount, Amount)], scale: Scale, place: Place) -> Polygon {
  require every (x, y) in outline { units.fits(x, scale) and units.fits(y, scale) }
  claim if succeeds { follows_outline(result, outline, scale) }

  corners = outline.map(((x, y)) => Point { x: units.scaled(x, scale), y: units.scaled(y, scale) })
  Polygon.new(corners) catch flaw { fail GridError.bad_polygon(place, flaw.message(scale)) }
}

fn build_zone(entry: ZoneEntry, scale: Scale) -> Zone {
  claim if succeeds { is_as_written(result, entry, scale) }

  var built = List<Polygon>()
  for at, outline in entry.polygons {
    built.push(build_polygon(outline, scale, Place { zone: entry.name, number: at + 1 }))
  }

  Zone { name: entry.name, meaning: entry.meaning, polygons: built }
}

fn refuse_overlaps(zones: [Zone], scale: Scale) {
  claim succeeds == have_no_overlap(polygons_of(zones))

  var checked = List<(Place, Polygon)>()
  for severity, zone in zones {
    invariant checked.map(entry => entry.1) == polygons_of(zones[..severity])
    invariant have_no_overlap(checked.map(entry => entry.1))

    for at, polygon in zone.polygons {
      invariant checked.map(entry => entry.1)
        == polygons_of(zones[..severity]) + zone.polygons[..at]
      invariant have_no_overlap(checked.map(entry => entry.1))

      place = Place { zone: zone.name, number: at + 1 }
      for (other_place, other) in checked {
        if overlaps.find_overlap(other, polygon) is some(overlap) {
          fail GridError.overlap(other_place, place, overlap.message(scale))
        }
      }

      checked.push((place, polygon))
    }
  }
}

fn decode(text: Str) -> GridFile {
  json.decode_strict<GridFile>(text.trim_prefix("\u{feff}")) catch error {
    fail GridError.bad_json("{error}")
  }
}

fn find_corner_too_large(entries: [ZoneEntry], scale: Scale) -> GridError? {
  for entry in entries {
    for at, outline in entry.polygons {
      numbers = outline.flat_map(((x, y)) => [x, y])
      if numbers.first_where(number => not units.fits(number, scale)) is some(too_large) {
        return :too_large_to_convert(Place { zone: entry.name, number: at + 1 }, too_large)
      }
    }
  }

  none
}

fn build_zones(entries: [ZoneEntry], scale: Scale) -> List<Zone> {
  var zones = List<Zone>()
  for severity, entry in entries {
    invariant zones.size == severity
      and every done, zone in zones { is_as_written(zone, entries[done], scale) }

    if zones.any(zone => unicode.trim(zone.name) == unicode.trim(entry.name)) {
      fail GridError.repeated_name(entry.name)
    }

    zones.push(build_zone(entry, scale))
  }

  refuse_overlaps(zones, scale)
  zones
}

pub fn parse(text: Str, logs: LogUnits = LogUnits {}) -> Grid {
  // The zones are the file's, in its order, and each polygon has the shape of the corners there.
  claim if succeeds {
    decode(text) returns written
      and result.unit == written.unit
      and result.scales == units.scales_for(written.unit, logs)
      and result.zones.size == written.zones.size
      and every severity, zone in result.zones {
        is_as_written(zone, written.zones[severity], result.scales.zones)
      }
  }

  file = decode(text)
  scales = units.scales_for(file.unit, logs) else fail GridError.unknown_unit(file.unit)

  // Zones that can't be scaled are checked as written, since any other mistake is reported first.
  too_large = find_corner_too_large(file.zones, scales.zones)
  zones = build_zones(file.zones, if too_large is none { scales.zones } else { 1 })
  if too_large is some(error) { fail error }
  Grid { unit: file.unit, scales, zones }
}

spec fn is_in_zone(zone: Zone, point: Point) -> Bool {
  any polygon in zone.polygons { is_covered(polygon, point) }
}

// Whether `found` is the most serious zone that covers the point, or is none because no zone does.
pub spec fn is_zone_of(grid: Grid, point: Point, found: Size?) -> Bool {
  match found {
    some(severity) => severity < grid.zones.size
      and is_in_zone(grid.zones[severity], point)
      and every worse in severity + 1..grid.zones.size { not is_in_zone(grid.zones[worse], point) }
    none => every zone in grid.zones { not is_in_zone(zone, point) }
  }
}

fn Zone.covers(self, point: Point) -> Bool {
  claim result == is_in_zone(self, point)

  @polygons.any(polygon => polygon.covers(point))
}

// Returns the position of the point's zone, or none if it's outside them all.
pub fn Grid.classify(self, point: Point) -> Size? {
  claim never panics
  claim is_zone_of(self, point, result)

  // A point on a zone's border is never passed off as less serious than that zone.
  claim every severity, zone in @zones {
    if any polygon in zone.polygons { is_on_border(polygon, point) } {
      result is some(found) and found >= severity
    }
  }

  @zones.find_last_where(zone => zone.covers(point))
}
