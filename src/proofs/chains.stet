// Why following each unresumed run back finds every run that has a history.
part of chains

proof fn has_no_run_twice(chain: Chain, by_id: Map<Text, Frozen<Run>>, earlier: Int, later: Int) {
  require chain.is_listed_in(by_id), 0 <= earlier < later <= chain.resumes.size
  claim chain.run_at(earlier).id != chain.run_at(later).id

  if earlier > 0 { has_no_run_twice(chain, by_id, earlier - 1, later - 1) }
}

proof fn has_fewer_resumes_than_runs(chain: Chain, by_id: Map<Text, Frozen<Run>>) {
  require chain.is_listed_in(by_id)
  claim chain.resumes.size < by_id.size

  prove every later in 0..=chain.resumes.size, earlier in 0..later {
    chain.run_at(earlier).id != chain.run_at(later).id
  } by {
    has_no_run_twice(chain, by_id, earlier, later)
  }

  pigeonhole(range_list(0, chain.resumes.size + 1), at => chain.run_at(at).id, by_id.keys())
}

// Resumes can't go on forever, so they end at a run that nothing resumed.
proof fn leads_to_a_last_run(
  history: Chain,
  runs: [Frozen<Run>],
  by_id: Map<Text, Frozen<Run>>,
  found: [Chain],
) {
  require history.is_listed_in(by_id)
  require every run in runs { by_id.get(run.id) is some(listed) and identical(listed, run) }
  require every chain in found { chain.is_listed_in(by_id) }
  require every whole: Chain {
    if whole.is_listed_in(by_id) and not is_resumed(runs, whole.last().id) {
      any chain in found { chain.last().id == whole.last().id }
    }
  }

  claim any chain in found { chain.has(history.last().id) }
  decreases by_id.size - history.resumes.size

  has_fewer_resumes_than_runs(history, by_id)
  if runs.first_where(run => run.resumed_from?.run == history.last().id) is some(child)
      and child.resumed_from is some(saved) {
    longer = Chain {
      root: history.root,
      resumes: history.resumes + [Resume { checkpoint: saved.step, run: child }],
    }

    prove longer.is_listed_in(by_id)
    leads_to_a_last_run(longer, runs, by_id, found)
    prove every chain in found {
      if chain.has(child.id) { chain.has(history.last().id) }
    }
  }
}
