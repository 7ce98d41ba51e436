// Chooses the tapes to fetch from the vault, which charges by the tape.
import sorted { SortedSet }
import ./catalog { Catalog, FileId, Location, TapeId }

// A tape to fetch, with how many awaited files it has, and how many waiting shots need any of them.
pub data Fetch { tape: TapeId, files: Size, shots: Size }

// The awaited files on each away tape that has any.
type Holdings = Map<TapeId, Set<FileId>>

spec fn is_on(catalog: Catalog, file: FileId, tape: TapeId) -> Bool {
  catalog.files.get(Int(file)) is some(listed)
    and any location in listed.copies { location.tape == tape }
}

spec fn is_covered(catalog: Catalog, file: FileId, tapes: Set<TapeId>) -> Bool {
  any tape in tapes { is_on(catalog, file, tape) }
}

// Whether some awaited file is on none of the other tapes.
spec fn is_needed(
  catalog: Catalog,
  awaited: Set<FileId>,
  tape: TapeId,
  tapes: Set<TapeId>,
) -> Bool {
  any file in awaited {
    every other in tapes { other == tape or not is_on(catalog, file, other) }
  }
}

spec fn holds(holdings: Holdings, tape: TapeId, file: FileId) -> Bool {
  holdings.get(tape) is some(files) and files.has(file)
}

spec fn are_holdings_of(holdings: Holdings, catalog: Catalog, awaited: Set<FileId>) -> Bool {
  (every tape, _ in holdings { catalog.away.has(tape) }) and every tape: TapeId {
    every file: FileId {
      holds(holdings, tape, file)
        == (awaited.has(file) and catalog.away.has(tape) and is_on(catalog, file, tape))
    }
  }
}

// `waiting` has a list for each waiting shot, of its files that are in the vault.
pub fn plan(catalog: Catalog, waiting: [List<FileId>]) -> List<Fetch> {
  // The tapes are away, and have a copy of every awaited file.
  claim every fetch in result { catalog.away.has(fetch.tape) }
  claim every files in waiting {
    every file in files {
      any fetch in result { is_on(catalog, file, fetch.tape) }
    }
  }

  // Leaving out any one of them would leave a waiting shot without a file.
  claim every i, _ in result {
    any file in waiting.flat_map(files => files) {
      every j, other in result { i == j or not is_on(catalog, file, other.tape) }
    }
  }

  awaited = Set.of(waiting.flat_map(files => files))
  holdings = holdings_of(catalog, awaited)
  tapes = drop_needless(catalog, holdings, awaited, take_greedily(catalog, holdings, awaited))

  var shots = Map<TapeId, Int>()
  for files in waiting {
    for tape, _ in holdings_of(catalog, Set.of(files)) { shots.increment(tape) }
  }

  tapes.keys().map(tape => Fetch { tape, files: holdings[tape].size, shots: shots[tape] })
}

fn holdings_of(catalog: Catalog, awaited: Set<FileId>) -> Holdings {
  claim are_holdings_of(result, catalog, awaited)

  var holdings: Holdings = Map()
  for file in awaited {
    invariant every tape: TapeId {
      every each: FileId {
        holds(holdings, tape, each)
          == (awaited.has(each)
            and not _rest.has(each)
            and catalog.away.has(tape)
            and is_on(catalog, each, tape))
      }
    }

    spec earlier = holdings
    locations = catalog.files[file].copies
    for at, location in locations {
      invariant every tape: TapeId {
        every each: FileId {
          holds(holdings, tape, each)
            == (holds(earlier, tape, each)
              or (each == file
                and catalog.away.has(tape)
                and any done in locations[..at] { done.tape == tape }))
        }
      }

      if catalog.away.has(location.tape) {
        _ = holdings.get_or_insert(location.tape, Set()).add(file)
      }
    }
  }

  holdings
}

// Each next tape has the most files that no earlier one has. A tie goes to the catalog's first.
fn take_greedily(catalog: Catalog, holdings: Holdings, awaited: Set<FileId>) -> Set<TapeId> {
  proved require are_holdings_of(holdings, catalog, awaited)
  claim every tape in result { catalog.away.has(tape) }
  claim every file in awaited { is_covered(catalog, file, result) }

  var uncovered = copy awaited, uncovered_on = copy holdings, taken = Set<TapeId>()
  var ranking = SortedSet.of(holdings.map((tape, files) => (-files.size, tape)))
  while not uncovered.is_empty() {
    invariant every tape in taken { catalog.away.has(tape) }
    invariant every file in awaited { uncovered.has(file) or is_covered(catalog, file, taken) }

    (_, best) = ranking.first() else panic("a file in the vault is on an away tape")
    _ = taken.add(best)
    for file in holdings[best] {
      invariant every each in awaited { uncovered.has(each) or is_covered(catalog, each, taken) }

      if not uncovered.swap_remove(file) { continue }
      for Location { tape, .. } in catalog.files[file].copies {
        edit left = uncovered_on.get(tape) else continue
        _ = ranking.remove((-left.size, tape))
        _ = left.swap_remove(file)
        if not left.is_empty() { _ = ranking.add((-left.size, tape)) }
      }
    }
  }

  taken
}

// From the last tape to the first, drops each whose files are all on others that remain.
fn drop_needless(
  catalog: Catalog,
  holdings: Holdings,
  awaited: Set<FileId>,
  taken: Set<TapeId>,
) -> Set<TapeId> {
  proved require are_holdings_of(holdings, catalog, awaited)
  proved require every tape in taken { catalog.away.has(tape) }
  proved require every file in awaited { is_covered(catalog, file, taken) }
  claim every file in awaited { is_covered(catalog, file, result) }
  claim every tape in result {
    taken.has(tape) and is_needed(catalog, awaited, tape, result)
  }

  var kept = copy taken
  in_order = taken.keys()
  for at, tape in reverse in_order {
    invariant every each in kept { taken.has(each) }
    invariant every file in awaited { is_covered(catalog, file, kept) }
    invariant every each in in_order[at..] {
      not kept.has(each) or is_needed(catalog, awaited, each, kept)
    }

    is_needless = holdings[tape].all(file => {
      catalog.files[file].copies.any(other => other.tape != tape and kept.has(other.tape))
    })

    if is_needless { _ = kept.swap_remove(tape) }
  }

  taken.filter(tape => kept.has(tape))
}
