// Lists a phase's runs, a run's measurements and an entry's measurements.

part of phase

// A run, and how many measurements it has on the phase.
pub data RunCount { name: Text, count: Int }

// One of an entry's measurements that has a run.
pub data Labelled { run: Text, index: Index }

// An entry's measurements. Those with no run are given as the entry that they'd make by themselves.
pub data Breakdown { labelled: List<Labelled>, unlabelled: Entry? }

// Returns the name of each run that has a measurement, with how many it has, in order of name.
pub fn Phase.runs(self) -> List<RunCount> {
  var counts = Map<Text, Int>()
  for _, parts in @sources {
    for run, _ in parts.runs { counts.increment(run) }
  }

  counts.map((name, count) => RunCount { name, count }).sorted_by(run => run.name[..])
}

// Returns a run's measurements, in order of compound. Its name is cleaned as when adding.
pub fn Phase.measurements_in(self, run: Str) -> List<Measurement> fails BlankName {
  claim fails == names.cleans_to_nothing(run)
  claim if succeeds { is_whole_run(self, names.as_cleaned(run), result) }

  @recorded_in(names.clean(run))
}

// What `measurements_in` returns, for a run whose name is already clean.
fn Phase.recorded_in(self, run: Str) -> List<Measurement> {
  claim is_whole_run(self, run, result)

  var found = List<Measurement>()
  for compound, parts in @sources {
    invariant every one in found {
      not _rest.has(one.compound) and @recorded(one.compound, run) == one.index
    }

    invariant every name, each in @sources {
      if not _rest.has(name) and each.runs.has(run) {
        found.count(one => one.compound == name) == 1
      }
    }

    if parts.runs.get(run) is some(index) { found.push(Measurement { compound, index }) }
  }

  found.sort_by(one => one.compound[..])
  found
}

// Whether `found` has each of the run's measurements once, and nothing else, in order of compound.
pub spec fn is_whole_run(phase: Phase, run: Str, found: [Measurement]) -> Bool {
  (every one in found { phase.recorded(one.compound, run) == one.index })
    and (every compound: Text {
      phase.recorded(compound, run) is none or found.count(one => one.compound == compound) == 1
    })
    and every later in 0..found.size {
      every earlier in 0..later { found[earlier].compound <= found[later].compound }
    }
}

// Returns an entry's measurements, in order of run, or none if there's no such entry. The name has
// to be exactly as a search gives it, since an earlier version may have saved it uncleaned.
pub fn Phase.measurements_of(self, compound: Str) -> Breakdown? {
  claim (result is none) == not @entries.has(compound)
  claim if result is some(found) { found.unlabelled == @unlabelled(compound) }

  parts = @sources.get(compound)
    else return Breakdown { labelled: [], unlabelled: some(try @entries.get(compound)) }

  labelled = parts.runs.map((run, index) => Labelled { run, index }).sorted_by(one => one.run[..])
  Breakdown { labelled, unlabelled: parts.unlabelled }
}
