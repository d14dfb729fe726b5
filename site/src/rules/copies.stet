// Searches for every spelling that the clerks could make of a name, with the proof that it finds
// just those. The reasons for a verdict use it to compare two spellings.
import ./atlas { Town }
import ./clerks { after_clerks, after_habits, clerk_of }

// The towns whose clerks copy a name, in order. `run_goes_on` has to add a town to any run, but a
// plain List has a greatest size, and the longest couldn't take one. In spec data a list has no
// such limit. readings.stet only ever shortens a run, so a plain List does there.
spec data Run { towns: List<Town> }

pub spec fn some_run_turns(earlier: [u8], later: [u8]) -> Bool {
  any run: Run { after_clerks(earlier, run.towns) == later }
}

// Every spelling that some run of clerks makes of this one, which includes itself. No habit makes a
// name longer, so there are only so many.
pub fn all_copies(original: Str) -> List<Text> {
  claim every spelling: Text { result.has(spelling) == some_run_turns(original, spelling) }

  var found: List<Text> = [original], done = 0
  while done < found.size {
    // All that's found can be made, and no clerk makes anything new of a spelling that's done.
    invariant every spelling in found { some_run_turns(original, spelling) }
    invariant every i in 0..done {
      every town: Town { has_copy(found, found[i], town) }
    }

    spec before = found
    for at, town in Town.all {
      invariant before.size <= found.size and every i, spelling in before { found[i] == spelling }
      invariant every earlier in Town.all[..at] { has_copy(found, before[done], earlier) }

      written = clerk_of(town).write(found[done])
      proof run_goes_on(original, found[done], town)
      if not found.has(written) { found.push(written) }
    }

    done += 1
  }

  prove every run: Run {
    any spelling in found { spelling.bytes == after_clerks(original, run.towns) }
  } by {
    no_run_leaves(found, original, run.towns)
  }

  found
}

spec fn has_copy(spellings: [Text], source: [u8], town: Town) -> Bool {
  any spelling in spellings {
    spelling.bytes == after_habits(source, clerk_of(town).habits)
  }
}

proof fn run_goes_on(original: [u8], source: [u8], town: Town) {
  require some_run_turns(original, source)
  claim some_run_turns(original, after_habits(source, clerk_of(town).habits))

  prove every run: Run {
    longer = Run { towns: run.towns + [town] }
    if after_clerks(original, run.towns) == source {
      after_clerks(original, longer.towns) == after_habits(source, clerk_of(town).habits)
    }
  }
}

// If no one clerk leads out of a list of spellings, no run of them does.
proof fn no_run_leaves(spellings: [Text], original: Str, towns: [Town]) {
  require spellings.has(original)
  require every spelling in spellings {
    every town: Town { has_copy(spellings, spelling, town) }
  }

  claim any spelling in spellings { spelling.bytes == after_clerks(original, towns) }

  if towns.size > 0 { no_run_leaves(spellings, original, towns[..towns.size - 1]) }
}
