// Finds what reading can teach, and leaves as much of that reading to ladders as it can.
import ../core/dictionary { WordId }
import ../core/library { Library, TextId }
import ./closure { Rules }
import ./ladder { Ladder }
import ./ladders { all_have }
import ./memory { Memory, usual_meetings }
import ./search { Search }

// Returns a memory that knows each of these words exactly if reading can teach it.
pub fn explore(
  library: Library,
  ladders: [Ladder],
  take search: Search,
  words: [WordId],
  excluded: [u32],
  earlier: [TextId],
  rules: ProofOnly<Rules>,
) -> Memory {
  proved require library.is_numbered(),
    rules.texts == library.shelf.texts,
    rules.excluded == excluded,
    rules.earlier == earlier
  proved require all_have(ladders, rules.texts, rules.threshold), search.follows(rules)
  proved require (rules.meetings == usual_meetings and rules.glossary_limit == 0)
    or ladders.is_empty()
  claim result.knows_all_of(search.memory)
  claim rules.is_closed(result) or every word in words { result.needs(word) == 0 }

  spec today = search.memory

  // Reading soon teaches the rest of a seed that's nearly all known.
  first = ladders.find_last_where(
    ladder => 10 * ladder.missing_seed(search.memory).size < ladder.seed_size
  )
  for ladder in ladders[(first else 0)..] {
    // Joining a ladder gives another search that has missed nothing.
    invariant search.follows(rules) and search.memory.knows_all_of(today)

    seed = ladder.missing_seed(search.memory)
    known = search.read_toward(library, seed, rules)
    if not seed.all(word => known.knows(word)) { return known }

    // A ladder has only its own meetings with the words that aren't known yet.
    search = ladder.join(library, known, excluded)
    search.recall(library, earlier, rules)
  }

  search.read_toward(library, words, rules)
}
