// Small heaps for tests to generate, and the JSON that they stand for. Each choice has few values,
// so that runs often have one in common.
import json

pub type Small = Int where 0 <= it <= 3
pub type Month = Int where 1 <= it <= 3
pub type Metric = loss | speed

pub table Level | json: Str | respelled: Str {
  one           | `1`       | `1.0`
  two           | `2`       | `20e-1`
  quoted_one    | `"1"`     | `"\u0031"`
  null          | `null`    | `null`
}

// This is null, or a group with the members x and y.
pub type Grid = off | group(Level?, Level?)

pub type SeedNumber = Int where -1 <= it <= 2
pub type Seed = number(SeedNumber) | unknown

pub data Given { dt: Level? = none, grid: Grid? = none, seed: Seed? = none }

pub data Sketch {
  parent: Small?,  // An earlier run's position. Any other means a fresh start, unless `is_stray`.
  is_stray: Bool,  // The parent may be a later run, this one, or one that doesn't exist.
  checkpoint: Small,
  month: Month,
  given: Given,
  is_respelled: Bool,  // The same settings are written another way.
  rows: List<(Small, Metric)>,
}

pub type Sketches = List<Sketch> where it.size <= 10

// A run's id is its position.
pub fn Sketch.parent_at(self, at: Int) -> Int? {
  parent = try @parent
  if parent < at or @is_stray { parent } else { none }
}

// Each value says which run and row it came from.
pub fn logged_value(at: Int, row: Int) -> Int { row * 10 + at }

pub fn heap_json(sketches: Sketches) -> Text {
  "[{List.filled_by(sketches.size, at => sketches[at].record(at)).join(",")}]"
}

fn Sketch.record(self, at: Int) -> Text {
  rows = List.filled_by(@rows.size, row => {
    (step, metric) = @rows[row]
    json.object().put("step", step).put(metric.name, logged_value(at, row)).finish()
  })

  origin = match @parent_at(at) {
    some(parent) => json.object().put("run", "{parent}").put("step", @checkpoint).finish()
    none => "null"
  }

  json.object()
    .put("id", "{at}")
    .put("started", "2026-0{@month}-01")
    .raw("resumed_from", origin)
    .raw("settings", @given.written(@is_respelled).raw("host", "\{\"rack\": {at}}").finish())
    .raw_list("measurements", rows)
    .finish()
}

pub fn Given.written(self, is_respelled: Bool = false) -> json.Writer {
  var out = with_level(json.object(), "dt", @dt, is_respelled)
  match @grid {
    none => {}
    some(:off) => out = out.raw("grid", "null")
    some(:group(x, y)) if is_respelled and (x else y) is not none => {
      out = with_level(with_level(out, "grid.y", y, true), "grid.x", x, true)
    }
    some(:group(x, y)) => {
      out = out.object("grid", with_level(with_level(json.object(), "x", x), "y", y))
    }
  }

  match @seed {
    none => out
    some(:unknown) => out.raw("seed", if is_respelled { `"NaN"` } else { "null" })
    some(:number(n)) => out.raw("seed", if is_respelled { "\"{n}\"" } else { "{n}" })
  }
}

fn with_level(
  take out: json.Writer,
  name: Str,
  level: Level?,
  is_respelled: Bool = false,
) -> json.Writer {
  chosen = level else return out
  out.raw(name, if is_respelled { chosen.respelled } else { chosen.json })
}
