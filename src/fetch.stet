// Chooses the tapes to fetch from the vault, which charges by the tape.
import sorted { SortedSet }
import ./catalog { Catalog, FileId, Location, TapeId }

// A tape to fetch, with how many awaited files it has, and how many waiting shots need any of them.
pub data Fetch { tape: TapeId, files: Size, shots: Size }

// The awaited files on each away tape that has any.
type Holdings = Map<TapeId, Set<FileId>>

// `waiting` has a list for each waiting shot, of its files that are in the vault.
pub fn plan(catalog: Catalog, waiting: [List<FileId>]) -> List<Fetch> {
  awaited = Set.of(waiting.flat_map(files => files))
  holdings = holdings_of(catalog, awaited)
  tapes = drop_needless(catalog, holdings, take_greedily(catalog, holdings, awaited))

  var shots = Map<TapeId, Int>()
  for files in waiting {
    for tape, _ in holdings_of(catalog, Set.of(files)) { shots.increment(tape) }
  }

  tapes.map(tape => Fetch { tape, files: holdings[tape].size, shots: shots[tape] })
}

fn holdings_of(catalog: Catalog, awaited: Set<FileId>) -> Holdings {
  var holdings: Holdings = Map()
  for file in awaited {
    for location in catalog.files[file].copies {
      if catalog.away.has(location.tape) {
        _ = holdings.get_or_insert(location.tape, Set()).add(file)
      }
    }
  }

  holdings
}

// Each next tape has the most files that no earlier one has. A tie goes to the catalog's first.
fn take_greedily(catalog: Catalog, holdings: Holdings, awaited: Set<FileId>) -> List<TapeId> {
  var uncovered = copy awaited, uncovered_on = copy holdings, taken = List<TapeId>()
  var ranking = SortedSet.of(holdings.map((tape, files) => (-files.size, tape)))
  while not uncovered.is_empty() {
    (_, best) = ranking.first() else panic("a file in the vault is on an away tape")
    taken.push(best)
    for file in uncovered_on[best].keys() {
      _ = uncovered.swap_remove(file)
      for Location { tape, .. } in catalog.files[file].copies {
        edit left = uncovered_on.get(tape) else continue
        _ = ranking.remove((-left.size, tape))
        _ = left.swap_remove(file)
        if not left.is_empty() { _ = ranking.add((-left.size, tape)) }
      }
    }
  }

  taken
}

// From the last tape to the first, drops each whose files are all on others that remain.
fn drop_needless(catalog: Catalog, holdings: Holdings, taken: [TapeId]) -> List<TapeId> {
  var kept = Set.of(taken)
  for tape in reverse taken {
    is_needless = holdings[tape].all(file => {
      catalog.files[file].copies.any(other => other.tape != tape and kept.has(other.tape))
    })

    if is_needless { _ = kept.swap_remove(tape) }
  }

  taken.filter(tape => kept.has(tape))
}
