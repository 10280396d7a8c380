// Finds what reading can teach, and leaves as much of that reading to ladders as it can.
import ../core/dictionary { WordId }
import ../core/library { Library }
import ./ladders { Ladders, all_have }
import ./memory { Memory }
import ./request { Request }
import ./search { Search }

// Returns a memory that knows each of these words exactly if reading can teach it.
pub fn explore(
  library: Library,
  all_ladders: Ladders,
  request: Request,
  take search: Search,
  words: [WordId],
) -> Memory {
  spec rules = request.rules(library)

  proved require library.is_numbered(), all_ladders.are_for(library), search.follows(rules)
  claim result.knows_all_of(search.memory)
  claim rules.is_closed(result) or every word in words { result.needs(word) == 0 }

  spec today = search.memory
  ladders = all_ladders.find(request.learner.threshold, request.meetings, request.glossary_limit)
  prove all_have(ladders, rules.texts, rules.threshold)

  // Reading soon teaches the rest of a seed that's nearly all known.
  first = ladders.find_last_where(
    ladder => 10 * ladder.missing_seed(search.memory).size < ladder.seed_size
  )
  for ladder in ladders[(first else 0)..] {
    // Joining a ladder gives another search that has missed nothing.
    invariant search.follows(rules) and search.memory.knows_all_of(today)

    seed = ladder.missing_seed(search.memory)
    known = search.read_toward(library, seed, proof_only(rules))
    if not seed.all(word => known.knows(word)) { return known }

    // A ladder has only its own meetings with the words that aren't known yet.
    search = ladder.join(library, known, request.excluded)
    search.recall(library, request.earlier, proof_only(rules))
  }

  search.read_toward(library, words, proof_only(rules))
}
