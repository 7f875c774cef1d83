// Small heaps and studies for tests to generate, and the JSON that they stand for. Each choice has
// few values, so that runs often have one in common.
import json

pub type Small = Int where 0 <= it <= 3
pub type Month = Int where 1 <= it <= 3
pub type Metric = loss | speed

pub table Level | json: Str | respelled: Str {
  one           | `1`       | `1.0`
  two           | `2`       | `20e-1`
  tenth         | `0.1`     | `0.10000000000000001`
  quoted_one    | `"1"`     | `"\u0031"`
  null          | `null`    | `null`
}

pub table Off | json: Str {
  null        | `null`
  no          | `false`
}

// Plain values that might be mistaken for null or false.
pub table On | json: Str {
  zero       | `0`
  yes        | `true`
  quoted     | `"false"`
  empty_list | `[]`
}

// A group has the members x and y, and so may a plain value that doesn't stand in for it.
pub type Grid = off(Off) | group(Level?, Level?) | on(On, Level?, Level?)

pub type SeedNumber = Int where -1 <= it <= 2
pub type Seed = number(SeedNumber) | unknown

pub data Given { dt: Level? = none, grid: Grid? = none, seed: Seed? = none }

// What the code called its settings at some time. An era with no seed uses the study's name for it.
pub table Era | dt: Str    | grid: Str | x: Str | y: Str | seed: Str? {
  latest      | "dt"       | "grid"    | "x"    | "y"    | none
  older       | "step"     | "mesh"    | "x"    | "y"    | "rand"
  oldest      | "solver.h" | "grid"    | "nx"   | "y"    | "init.rand"
}

// An era's name for each setting, by the latest one.
pub fn Era.names(self, seed_name: Str) -> Map<Text, Text> {
  Map.of_pairs([
    ("dt", "{@dt}"),
    ("grid", "{@grid}"),
    ("grid.x", "{@grid}.{@x}"),
    ("grid.y", "{@grid}.{@y}"),
    ("{seed_name}", "{@seed else seed_name}"),
  ])
}

pub data Sketch {
  parent: Small?,  // An earlier run's position. Any other means a fresh start, unless `is_stray`.
  is_stray: Bool,  // The parent may be a later run, this one, or one that doesn't exist.
  checkpoint: Small,
  month: Month,
  given: Given,
  is_respelled: Bool,  // The same settings are written another way.
  era: Era,            // It only counts if the study has `renamed`.
  rows: List<(Small, Metric)>,
}

pub type Sketches = List<Sketch> where it.size <= 10

pub table Name | text: Str {
  dt           | "dt"
  grid         | "grid"
  grid_x       | "grid.x"
  grid_y       | "grid.y"
}

pub fn Name.covers(self, setting: Str) -> Bool {
  setting == @text or (self is :grid and setting != "dt")
}

pub type Names = List<Name> where it.size <= 2
pub type Links = List<Names> where it.size <= 2

pub type Levels = List<Level> where 1 <= it.size <= 2
pub type Position = Int where 0 <= it <= 9
pub type Wanted = Int where 1 <= it <= 3

pub data SweepSketch {
  around: Position,
  vary: Names,
  values: Map<Name, Levels>,
  repeats: Wanted?,
  until: Small?,
}

pub type SweepSketches = List<SweepSketch> where it.size <= 3

// The study's order isn't the alphabet's.
pub const sweep_names: List<Text> = ["step", "size", "base"]

fn SweepSketch.json(self, name: Str) -> Text {
  var values = json.object()
  for setting, levels in @values {
    values = values.raw_list(setting.text, levels.map(level => "{level.respelled}"))
  }

  json.object()
    .put("name", name)
    .put("around", "{@around}")
    .put("vary", texts(@vary))
    .object("values", values)
    .put("repeats", @repeats)
    .put("until", @until)
    .finish()
}

pub data StudySketch {
  defaults: Map<Month, Given> = Map(),
  ignored: Name? = none,
  split_by: Names = [],
  linked: Links = [],
  is_seed_nested: Bool = false,
  is_renamed: Bool = false,
  default_eras: Map<Month, Era> = Map(),
}

pub fn StudySketch.era(self, drawn: Era?) -> Era {
  if @is_renamed { drawn else :latest } else { :latest }
}

// The new name for each old one.
pub fn StudySketch.renamed(self) -> Map<Text, Text> {
  pairs = Era.all.flat_map(era => @era(era).names(@seed_name()).map((new, name) => (name, new)))
  Map.of_pairs(pairs.filter(pair => pair.0 != pair.1))
}

pub fn StudySketch.is_ignored(self, setting: Str) -> Bool {
  @ignored is some(name) and name.covers(setting)
}

// A study that splits by an ignored setting is refused, which study.tests tries.
pub fn StudySketch.splits(self) -> List<Name> {
  @split_by.filter(name => not @is_ignored(name.text))
}

pub fn StudySketch.seed_name(self) -> Str {
  if @is_seed_nested { "rng.seed" } else { "seed" }
}

pub fn StudySketch.json(self, sweeps: SweepSketches = []) -> Text {
  defaults = @defaults.map((month, given) => {
    json.object()
      .put("since", "2026-0{month}-01")
      .object("settings", given.written(@seed_name(), @era(@default_eras.get(month))))
      .finish()
  })

  json.object()
    .put("seed", if @is_seed_nested { some(@seed_name()) } else { none })
    .texts("ignore", ["host", "log.to.dir", @ignored?.text else "host"])
    .put("split_by", texts(@splits()))
    .put("linked", @linked.map(link => texts(link)))
    .put("renamed", @renamed())
    .raw_list("defaults", defaults)
    .raw_list("sweeps", List.filled_by(sweeps.size, at => sweeps[at].json(sweep_names[at])))
    .finish()
}

fn texts(names: [Name]) -> List<Text> { names.map(name => name.text) }

// A run's id is its position.
pub fn Sketch.parent_at(self, at: Int) -> Int? {
  parent = try @parent
  if parent < at or @is_stray { parent } else { none }
}

// With the settings alike, seeds often collide.
pub fn Sketch.with_one_condition(self) -> Sketch {
  Sketch {
    ..self,
    is_stray: false,
    given: Given { dt: :one, grid: :off(:null), seed: @given.seed },
  }
}

// Generated parents and checkpoints seldom line up. Here each of the first runs carries on from the
// one before and supplies a step, and the others branch off as they like.
pub fn with_long_chain(sketches: Sketches) -> Sketches {
  List.filled_by(sketches.size, at => {
    sketch = Sketch { ..sketches[at], is_stray: false }
    step = Small.of(at) else return sketch
    previous = Small.of(at - 1)
    Sketch {
      ..sketch,
      parent: previous,
      checkpoint: previous else 0,
      rows: sketch.rows + [(step, Metric.loss)],
    }
  })
}

// Generated trials seldom start alike and then part ways. Here four fresh starts and their branches
// all supply a value, and dt and grid.x have two levels each.
pub fn with_branches(starts: [Sketch; 4], branches: [Sketch; 5]) -> Sketches {
  starts.map(sketch => Sketch { ..sketch.with_two_levels(), parent: none, rows: [(0, :loss)] })
    + branches.map(sketch => Sketch {
      ..sketch.with_two_levels(),
      parent: sketch.parent else 0,
      checkpoint: min(sketch.checkpoint, 1),
      rows: [(2, :loss)],
    })
}

fn Sketch.with_two_levels(self) -> Sketch {
  dt: Level = if @given.dt is none { :one } else { :two }
  x: Level? = if @is_respelled { :one } else { none }
  Sketch { ..self, given: Given { dt, grid: :group(x, :one), seed: @given.seed } }
}

// The same with two levels of grid.y too, so that a sweep leaves a grid of other runs.
pub fn with_third_setting(sketches: Sketches) -> Sketches {
  sketches.map(sketch => {
    some(:group(x, _)) = sketch.given.grid else return sketch
    y: Level = if sketch.month == 2 { :two } else { :one }
    Sketch { ..sketch, given: Given { ..sketch.given, grid: :group(x, y) } }
  })
}

// Each value says which run and row it came from.
pub fn logged_value(at: Int, row: Int) -> Int { row * 10 + at }

pub fn heap_json(sketches: Sketches, plan: StudySketch) -> Text {
  "[{List.filled_by(sketches.size, at => sketches[at].record(at, plan)).join(",")}]"
}

// These differ only in a setting that every study ignores.
const logs: List<Text> = [`{"to": {"dir": 1}}`, `{"to": {}}`, `{}`]

fn Sketch.record(self, at: Int, plan: StudySketch) -> Text {
  rows = List.filled_by(@rows.size, row => {
    (step, metric) = @rows[row]
    json.object().put("step", step).put(metric.name, logged_value(at, row)).finish()
  })

  origin = match @parent_at(at) {
    some(parent) => json.object().put("run", "{parent}").put("step", @checkpoint).finish()
    none => "null"
  }

  json.object()
    .put("id", "{at}")
    .put("started", "2026-0{@month}-01")
    .raw("resumed_from", origin)
    .raw(
      "settings",
      @given.written(plan.seed_name(), plan.era(@era), @is_respelled)
        .raw("host", "\{\"rack\": {at}}")
        .raw("log", logs[at % logs.size])
        .finish(),
    )
    .raw_list("measurements", rows)
    .finish()
}

fn Given.written(self, seed_name: Str, era: Era, is_respelled: Bool = false) -> json.Writer {
  (dotted_x, dotted_y) = ("{era.grid}.{era.x}", "{era.grid}.{era.y}")
  var out = with_level(json.object(), era.dt, @dt, is_respelled)
  match @grid {
    none => {}
    some(:off(value)) => out = out.raw(era.grid, value.json)
    some(:on(value, x, y)) => {
      out = with_level(with_level(out.raw(era.grid, value.json), dotted_x, x), dotted_y, y)
    }
    some(:group(x, y)) if is_respelled and (x else y) is not none => {
      out = with_level(with_level(out, dotted_y, y, true), dotted_x, x, true)
    }
    some(:group(x, y)) => {
      out = out.object(era.grid, with_level(with_level(json.object(), era.x, x), era.y, y))
    }
  }

  seed = era.seed else seed_name
  match @seed {
    none if is_respelled and seed_name == "rng.seed" => out.raw("rng", `{}`)
    none => out
    some(:unknown) => out.raw(seed, if is_respelled { `"NaN"` } else { "null" })
    some(:number(n)) => out.raw(seed, if is_respelled { "\"{n}\"" } else { "{n}" })
  }
}

fn with_level(
  take out: json.Writer,
  name: Str,
  level: Level?,
  is_respelled: Bool = false,
) -> json.Writer {
  chosen = level else return out
  out.raw(name, if is_respelled { chosen.respelled } else { chosen.json })
}
