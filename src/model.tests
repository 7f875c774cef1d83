// A slow model of the whole job, which asks about one step at a time. It keeps settings nested, and
// calls none of the program's code. A setting is the same to it, whichever name a run used.
import ./sketches {
  Given, Grid, Level, Metric, Month, Sketches, StudySketch, SweepSketch, SweepSketches,
  logged_value, sweep_names,
}

// These reach to before the first checkpoint and after the last.
pub const all_steps = [0, 1, 2, 3, 4]

const all_names: List<Text> = ["dt", "grid", "grid.x", "grid.y"]

pub data Model { sketches: Sketches, plan: StudySketch, sweeps: SweepSketches = [] }

// A sweep that's around no trial or names an ignored setting is refused, which main.tests tries.
pub fn Model.with_sweeps(self, drawn: SweepSketches) -> Model {
  trials = @trials()
  if trials.is_empty() { return self }
  var sweeps = copy drawn
  for edit sweep in sweeps {
    sweep.around = trials[sweep.around % trials.size]
    sweep.vary = sweep.vary.filter(name => not @plan.is_ignored(name.text))
    sweep.values.retain((name, _) => not @plan.is_ignored(name.text))
  }

  Model { ..self, sweeps }
}

pub fn Model.runs(self) -> List<Int> { List.filled_by(@sketches.size, at => at) }

pub fn Model.parent(self, at: Int) -> Int? { @sketches[at].parent_at(at) }

pub fn Model.is_orphan(self, at: Int) -> Bool {
  var ancestor = at
  for _ in @sketches {
    ancestor = @parent(ancestor) else return false
    if ancestor >= @sketches.size { return true }
  }

  true
}

pub fn Model.leaves(self) -> List<Int> {
  @runs().filter(at => not @is_orphan(at) and not @runs().any(other => @parent(other) == at))
}

// The runs from a fresh start to this one.
pub fn Model.history(self, at: Int) -> List<Int> {
  (@parent(at).map(parent => @history(parent)) else []) + [at]
}

// The run that a step of this run's history comes from.
pub fn Model.owner(self, at: Int, step: Int) -> Int {
  if @parent(at) is some(parent) and step <= @sketches[at].checkpoint {
    @owner(parent, step)
  } else {
    at
  }
}

// The run whose settings a trial has at a step. A resume counts only if a value follows it.
fn Model.in_charge(self, leaf: Int, step: Int) -> Int {
  at = @owner(leaf, step)
  checkpoint = @sketches[at].checkpoint
  if @parent(at) is none or @spans(leaf).any(span => span.last_step > checkpoint) {
    at
  } else {
    @in_charge(leaf, checkpoint)
  }
}

pub fn Model.logged(self, at: Int, step: Int, metric: Metric) -> Int? {
  logged_value(at, try @sketches[at].rows.find_last_where(row => row.0 == step and row.1 == metric))
}

fn members(grid: Grid?) -> (Level?, Level?) {
  if grid is some(:group(x, y) | :on(_, x, y)) { (x, y) } else { (none, none) }
}

fn over(top: Given, under: Given) -> Given {
  x = members(top.grid).0 else members(under.grid).0
  y = members(top.grid).1 else members(under.grid).1
  grid: Grid? = match (top.grid, under.grid) {
    (some(:on(value, _, _)), _) => :on(value, x, y)
    (some(:group(_, _)), some(:on(value, _, _))) if (x else y) is not none => :on(value, x, y)
    (some(:group(_, _)), _) => :group(x, y)
    else => top.grid else under.grid
  }

  Given { dt: top.dt else under.dt, grid, seed: top.seed else under.seed }
}

fn Model.defaults(self, month: Month) -> Given {
  var current = Given {}
  for since in 1..=month {
    current = over(@plan.defaults.get(since) else Given {}, current)
  }

  current
}

fn Model.filled(self, at: Int) -> Given {
  inherited = @parent(at).map(parent => @filled(parent)) else Given {}
  over(over(@sketches[at].given, inherited), @defaults(@sketches[at].month))
}

fn value_in(given: Given, name: Str) -> Text? {
  match (name, given.grid) {
    ("dt", _) => given.dt?.json
    ("grid", some(:off(value))) => value.json
    ("grid", some(:on(value, _, _))) => value.json
    ("grid", some(:group(none, none))) => `{}`
    ("grid.x", grid) => members(grid).0?.json
    ("grid.y", grid) => members(grid).1?.json
    ("seed" | "rng.seed", _) =>
      given.seed.map(seed => if seed is :number(n) { "{n}" } else { "null" })
    else => none
  }
}

// What's left of a setting once the ignored ones have been taken out.
fn Model.meaningful(self, given: Given, name: Str) -> Text? {
  value = try value_in(given, name)
  if value == `{}` and @plan.ignored is some(:grid_x | :grid_y) { none } else { value }
}

fn Model.recorded(self, at: Int) -> Given {
  over(@sketches[at].given, @parent(at).map(parent => @recorded(parent)) else Given {})
}

// Each setting that would differ if no default were inherited, with the value that it has and the
// one that it would have.
pub fn Model.kept_defaults(self, at: Int) -> List<(Text, Text, Text)> {
  fresh = over(@recorded(at), @defaults(@sketches[at].month))
  names = all_names.filter(name => not @plan.is_ignored(name)) + ["{@plan.seed_name()}"]
  names.filter_map(name => {
    (kept, newer) = (@meaningful(@filled(at), name) else "(unset)", try @meaningful(fresh, name))
    if kept == newer or value_in(@recorded(at), name) == newer { none } else { (name, kept, newer) }
  })
}

// Whether grid is both a setting and a group in a record, in one month's defaults, or in what a run
// of a trial ran with.
pub fn Model.has_clash(self) -> Bool {
  filled = @trials().flat_map(leaf => @history(leaf)).map(at => @filled(at))
  all = @sketches.map(sketch => sketch.given) + @plan.defaults.values() + filled
  all.any(given => given.grid is some(:on(_, x, y)) and (x else y) is not none)
}

// The old names that no run or default has.
pub fn Model.unused_old_names(self) -> List<Text> {
  all = @sketches.map(sketch => (sketch.given, @plan.era(sketch.era)))
    + @plan.defaults.map((month, given) => (given, @plan.era(@plan.default_eras.get(month))))
  @plan.renamed().filter_map((name, new) => {
    is_used = all.any(((given, era)) => {
      era.names(@plan.seed_name())[new] == name and value_in(given, new) is not none
    })

    if is_used { none } else { name }
  })
}

// A setting's value at each step.
pub data Timeline { name: Text, values: List<Text?> }

pub fn Model.condition(self, leaf: Int) -> List<Timeline> {
  all_names.filter(name => not @plan.is_ignored(name)).map(name => Timeline {
    name,
    values: all_steps.map(step => @meaningful(@filled(@in_charge(leaf, step)), name)),
  })
}

// The steps after which it changes.
pub fn Timeline.turns(self) -> List<Int> {
  all_steps[..all_steps.size - 1].filter(step => @values[step] != @values[step + 1])
}

pub fn label(timelines: [Timeline]) -> Text {
  labels = timelines.map(timeline => {
    shown = timeline.values.map(value => value else "(unset)")
    turns = timeline.turns().map(step => " then {shown[step + 1]} after step {step}")
    "{timeline.name}={shown[0]}{turns.join("")}"
  })

  labels.join(", ")
}

pub fn Model.seeds(self, leaf: Int) -> List<Int> {
  by_step = all_steps.map(step => @filled(@in_charge(leaf, step)).seed)
  if by_step[0] is not some(:number(_)) { return [] }
  Set.of(by_step.filter_map(seed => if seed is some(:number(n)) { Int(n) } else { none })).keys()
}

pub type Values = Map<Text, List<(Int, Int)>>

pub fn Model.values(self, leaf: Int) -> Values {
  var values = Values()
  for step in all_steps {
    for metric in Metric.all {
      value = @logged(@owner(leaf, step), step, metric) else continue
      values.get_or_insert(metric.name, []).push((step, value))
    }
  }

  values
}

pub data Span { run: Int, first_step: Int, last_step: Int, value_count: Int }

// What a run logged at these steps.
pub fn Model.span(self, at: Int, steps: [Int]) -> Span? {
  count_at =
    all_steps.map(step => Metric.all.count(metric => @logged(at, step, metric) is not none))
  measured = steps.filter(step => count_at[step] > 0)
  Span {
    run: at,
    first_step: try measured.first(),
    last_step: try measured.last(),
    value_count: measured.sum(step => count_at[step]),
  }
}

pub fn Model.spans(self, leaf: Int) -> List<Span> {
  all_steps.group_by(step => @owner(leaf, step)).filter_map((at, steps) => @span(at, steps))
}

pub fn Model.trials(self) -> List<Int> { @leaves().filter(leaf => @spans(leaf).size > 0) }

pub fn Model.repeats(self) -> List<Int> {
  ranks = @leaves().filter_map(leaf => {
    (@seeds(leaf).size > 0, try @spans(leaf).last()?.last_step, @sketches[leaf].month, leaf)
  })

  var kept = List<Int>()
  for (is_seeded, _, _, leaf) in ranks.sorted().reversed() {
    rivals = kept.filter(other => @condition(other) == @condition(leaf))
    if rivals.all(other => is_seeded and not @seeds(other).any(seed => @seeds(leaf).has(seed))) {
      kept.push(leaf)
    }
  }

  kept
}

pub fn Model.unused_steps(self, at: Int) -> List<Int> {
  all_steps.filter(step => not @leaves().any(leaf => @owner(leaf, step) == at))
}

// The last step that any resume took from this run or its ancestors.
pub fn Model.last_step_carried_on(self, at: Int) -> Int {
  descendants = @leaves().filter(leaf => @history(leaf).has(at))
  carried = all_steps.filter(step => descendants.any(leaf => @history(at).has(@owner(leaf, step))))
  carried.max() else panic("step 0 is always the fresh start's")
}

// Each condition, and the last run of each of its repeats.
pub type Repeats = Map<List<Timeline>, List<Int>>

pub data Experiment { name: Text, repeats: Repeats, sweep: SweepSketch? = none }

pub fn Model.conditions(self) -> Repeats { @repeats().sorted().group_by(leaf => @condition(leaf)) }

fn steady(name: Str, value: Text?) -> Timeline {
  Timeline { name, values: all_steps.map(_ => value) }
}

fn listed(sweep: SweepSketch, name: Str) -> List<Timeline> {
  sweep.values
    .map((setting, levels) => {
      if setting.text == name { levels.map(level => steady(name, "{level.json}")) } else { [] }
    })
    .join([])
}

fn Model.takes(self, sweep: SweepSketch, condition: [Timeline]) -> Bool {
  baseline = @condition(sweep.around)
  condition.all(timeline => {
    allowed = listed(sweep, timeline.name)
    is_free = allowed.is_empty() and sweep.vary.any(name => name.covers(timeline.name))
    is_free or allowed.has(timeline) or baseline.has(timeline)
  })
}

// The names of the sweeps that take a condition.
pub fn Model.takers(self, condition: [Timeline]) -> List<Text> {
  List
    .filled_by(@sweeps.size, at => at)
    .filter(at => @takes(@sweeps[at], condition))
    .map(at => sweep_names[at])
}

pub fn Model.experiments(self) -> List<Experiment> {
  swept = List.filled_by(@sweeps.size, at => {
    var repeats = @conditions()
    repeats.retain((condition, _) => @takes(@sweeps[at], condition))
    Experiment { name: sweep_names[at], repeats, sweep: @sweeps[at] }
  })

  left = @repeats().sorted().filter(leaf => @takers(@condition(leaf)).is_empty())
  by_name = left.group_by(leaf => @experiment_name(leaf))
  swept + by_name.keys()
    .sorted()
    .map(name => Experiment { name, repeats: by_name[name].group_by(leaf => @condition(leaf)) })
}

fn Model.experiment_name(self, leaf: Int) -> Text {
  if @plan.splits().is_empty() and @sweeps.is_empty() { return "all runs" }
  splitting = @condition(leaf).filter(timeline => {
    @plan.splits().any(name => name.covers(timeline.name))
      and timeline.values.any(value => value is not none)
  })

  if splitting.is_empty() { "other runs" } else { label(splitting) }
}

pub fn Experiment.factors(self) -> List<Text> { all_names.filter(name => @levels(name).size > 1) }

fn Experiment.listed(self, name: Str) -> List<Timeline> {
  @sweep.map(sweep => listed(sweep, name)) else []
}

fn Experiment.levels(self, name: Text) -> List<List<Timeline>> {
  Set.of(@choices([name]) + @listed(name).map(timeline => [timeline])).keys()
}

// The settings of a condition that the experiment doesn't vary.
fn Experiment.others_in(self, condition: [Timeline]) -> List<Timeline> {
  factors = @factors()
  condition.filter(timeline => not factors.has(timeline.name))
}

// The ways that these settings were set together.
fn Experiment.choices(self, names: [Text]) -> List<List<Timeline>> {
  Set.of(@repeats.keys().map(condition => pick(condition, names))).keys()
}

fn pick(condition: [Timeline], names: [Text]) -> List<Timeline> {
  condition.filter(timeline => names.has(timeline.name))
}

pub fn Experiment.name_of(self, condition: [Timeline]) -> Text {
  if @factors().is_empty() { "the only condition" } else { label(pick(condition, @factors())) }
}

pub fn Experiment.combinations(self, plan: StudySketch) -> List<List<Timeline>> {
  var all: List<List<Timeline>> = [[]], left = @factors()
  for link in plan.linked {
    linked =
      left.filter(factor => link.any(name => name.covers(factor)) and @listed(factor).is_empty())
    all = crossed(all, @choices(linked))
    left.retain(factor => not linked.has(factor))
  }

  for factor in left { all = crossed(all, @levels(factor)) }
  all.map(combination => combination.sorted_by(timeline => timeline.name[..]))
}

// The combinations that no trial in the heap ran with the experiment's other settings.
pub fn Model.missing(self, experiment: Experiment) -> List<List<Timeline>> {
  others = experiment.others_in(experiment.repeats.keys()[0])
  tried = @trials()
    .map(leaf => @condition(leaf))
    .filter(condition => experiment.others_in(condition) == others)
    .map(condition => pick(condition, experiment.factors()))
  experiment.combinations(@plan).filter(combination => not tried.has(combination))
}

fn unchanged(timelines: [Timeline]) -> List<Timeline> {
  timelines.map(timeline => steady(timeline.name, timeline.values[0]))
}

// The repeats whose first settings, if they had kept them, would have been this combination.
pub fn Experiment.begun_by(self, combination: [Timeline], in_heap: Repeats) -> List<Int> {
  others = unchanged(@others_in(@repeats.keys()[0]))
  by_condition = (if @sweep is none { @repeats } else { in_heap }).map((condition, leaves) => {
    kept = unchanged(condition)
    if pick(kept, @factors()) == combination and @others_in(kept) == others { leaves } else { [] }
  })

  by_condition.join([]).sorted()
}

// What "Short of repeats" says of a condition with these repeats, if anything.
pub fn Model.shortfall(self, sweep: SweepSketch, leaves: [Int]) -> Text? {
  wanted = sweep.repeats else 1
  var needed = Int(wanted), stops = List<Text>()
  for leaf in leaves {
    last = @spans(leaf).last()?.last_step else panic("a trial has a value")
    if last < (sweep.until else 0) {
      stops.push("{leaf} stopped at step {last}")
    } else if wanted == 1 or not @seeds(leaf).is_empty() {
      needed -= 1
    }
  }

  if needed < 1 { return none }
  if stops.is_empty() { "needs {needed} more" } else { "needs {needed} more ({stops.join(", ")})" }
}

fn crossed(starts: [List<Timeline>], choices: [List<Timeline>]) -> List<List<Timeline>> {
  starts.flat_map(start => choices.map(choice => start + choice))
}
