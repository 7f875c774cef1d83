// Works out the settings that each run of a chain ran with.
import ./chains { Chain }
import ./runs { Run }
import ./settings { Settings, Value, replaces }
import ./study { Study }

// What a run recorded comes first, then its parent's settings, and then its day's defaults. An
// empty group only gives way if it has a member.
pub spec fn is_filled(filled: Settings, run: Run, parent: Settings, study: Study) -> Bool {
  keeps_recorded(filled, run)
    and inherits(filled, run, parent)
    and takes_defaults(filled, run, parent, study)
    and invents_nothing(filled, run, parent, study)
}

spec fn keeps_recorded(filled: Settings, run: Run) -> Bool {
  every name, value in run.settings.values { filled.keeps(name, value) }
}

spec fn inherits(filled: Settings, run: Run, parent: Settings) -> Bool {
  every name, value in parent.values {
    if run.settings.has_gap_for(name, value) { filled.keeps(name, value) }
  }
}

// A parent's setting that the run replaced doesn't stand in a default's way.
spec fn needs_default(name: Text, value: Value, run: Run, parent: Settings) -> Bool {
  run.settings.has_gap_for(name, value) and every other, inherited in parent.values {
    not (run.settings.has_gap_for(other, inherited) and replaces(other, inherited, name, value))
  }
}

// A default may also take the place of an empty group that has a member. Defaults are filled in
// last, so any member was there already or came along with them.
spec fn allows_default(
  name: Text,
  value: Value,
  run: Run,
  parent: Settings,
  filled: Settings,
) -> Bool {
  run.settings.has_room_for(name, value, filled) and every other, inherited in parent.values {
    not (run.settings.has_gap_for(other, inherited) and replaces(other, inherited, name, value))
      or (other == name and inherited.json == `{}` and filled.has_member_of(name))
  }
}

spec fn takes_defaults(filled: Settings, run: Run, parent: Settings, study: Study) -> Bool {
  every change in study.defaults.changes, name, value in change.settings.values {
    if needs_default(name, value, run, parent)
        and study.defaults.is_newest(change, name, value, run.started) {
      value.json == `{}` or filled.values.get(name) == value
    }
  }
}

spec fn invents_nothing(filled: Settings, run: Run, parent: Settings, study: Study) -> Bool {
  every name, value in filled.values {
    run.settings.values.get(name) == value
      or (run.settings.has_room_for(name, value, parent) and parent.values.get(name) == value)
      or (allows_default(name, value, run, parent, filled)
        and any change in study.defaults.changes {
          change.since <= run.started and change.settings.values.get(name) == value
        })
  }
}

fn fill(run: Run, parent: Settings, study: Study) -> Settings {
  claim is_filled(result, run, parent, study)

  inherited = run.settings.filled_from(parent)
  filled = inherited.filled_from(study.defaults.at(run.started))
  prove takes_defaults(filled, run, parent, study)
  prove every name, value in filled.values {
    if inherited.values.get(name) != value { inherited.has_room_for(name, value, filled) }
  }

  prove invents_nothing(filled, run, parent, study)
  prove keeps_recorded(filled, run) and inherits(filled, run, parent)
  filled.without_filled_groups()
}

pub spec fn are_filled(by_run: [Settings], chain: Chain, study: Study) -> Bool {
  every at, filled in by_run {
    is_filled(
      filled,
      chain.run_at(at).value,
      if at == 0 { Settings {} } else { by_run[at - 1] },
      study,
    )
  }
}

pub fn settings_by_run(chain: Chain, study: Study) -> List<Settings> {
  claim result.size == chain.resumes.size + 1 and are_filled(result, chain, study)

  var by_run: List<Settings> = [fill(chain.root.value, Settings {}, study)]
  for at, resume in chain.resumes {
    invariant by_run.size == at + 1 and are_filled(by_run, chain, study)

    by_run.push(fill(resume.run.value, by_run[at], study))
  }

  by_run
}
