// Lists the release dates that have moved since an earlier report.
import ./assessment { Assessment, Facts, Outcome }
import ./calendar { Day }
import ./edits { test_edits }
import ./explain { chain_lines, test_text }
import ./reasons { find_reasons }
import ./records { Name }

// `chain` is the one that sets the new date.
pub data Change {
  dog: Text,
  before: Outcome,
  after: Outcome,
  reasons: List<Text>,
  chain: List<Text>,
}

// `news` has the positive results that were added or withdrawn, even if they moved nothing.
pub data Changes { since: Day, news: List<Text>, dogs: List<Change> }

pub fn compare(old_facts: Facts, facts: Facts, latest: Assessment) -> Changes {
  proved require latest == Assessment(facts)

  // Just the revised dogs are listed, each with both of its outcomes and a reason.
  claim result.dogs.size == revised_dogs(Assessment(old_facts), latest).size
  claim every i, name in revised_dogs(Assessment(old_facts), latest) {
    result.dogs[i].dog == name.text
      and result.dogs[i].before == Assessment(old_facts).outcome_of(name)
      and result.dogs[i].after == latest.outcome_of(name)
      and not result.dogs[i].reasons.is_empty()
  }

  earliest = Assessment(old_facts)
  dogs = revised_dogs(earliest, latest)
  reasons = find_reasons(dogs, old_facts, facts, earliest, latest)
  tests = test_edits(earliest, latest)

  Changes {
    since: old_facts.today,
    news: tests.added.map(test => "New: {test_text(latest, test)}.")
      + tests.withdrawn.map(test => "Withdrawn: {test_text(earliest, test)}."),
    dogs: List.filled_by(dogs.size, i => Change {
      dog: dogs[i].text,
      before: earliest.outcome_of(dogs[i]),
      after: latest.outcome_of(dogs[i]),
      reasons: reasons[i],
      chain: latest.release_of(dogs[i]).map(release => chain_lines(latest, release.cause)) else [],
    }),
  }
}

// Returns the dogs whose date or hold has moved, including any that are gone from the files.
fn revised_dogs(earliest: Assessment, latest: Assessment) -> List<Name> {
  claim every name in result { earliest.outcome_of(name) != latest.outcome_of(name) }
  claim every name in latest.names {
    if earliest.outcome_of(name) != latest.outcome_of(name) { result.has(name) }
  }

  claim every name in earliest.names {
    if latest.find(name) is none and earliest.outcome_of(name) != Outcome {} { result.has(name) }
  }

  (latest.names + earliest.names.filter(name => latest.find(name) is none)).filter(
    name => earliest.outcome_of(name) != latest.outcome_of(name)
  )
}
