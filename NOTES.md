# Notes

## Rules that must always hold
1. A dog is only called exposed if it shared a pen with a dog that counted as infectious then, on a day when it wasn't protected itself, and every exposure leads back to a positive test.
2. No exposed dog is missed, however long the chain of companions. Only the rules against mutual exposure, its own test's limit and a dog that's protected on the day of its contact cut a chain. Within that limit, a second round always reaches an unprotected dog that had no part in the first.
3. No dog is released before its quarantine has run from its last exposure, or while it counts as infectious.
4. Dogs don't keep each other in quarantine forever. Whatever the log says, no date is later than an exposure on the last traced day of the latest positive test would give.
5. A dog with a gap or a contradiction in its housing history, after any second try, is flagged. It's never cleared, even if it's protected.
6. A new positive result, even a backdated one, never brings a release date forward, and every date that moves is shown with its reason. No row is called new or withdrawn unless it is.
7. Adding a vaccination or titer never makes any date later, and removes an exposure only if every chain to it needs a dog exposed while protected.
8. A dog isn't protected on any day up to the last that a positive test makes it infectious, nor ever by a row that's dated up to then.
9. `--current` only leaves dogs out, and never one whose release date is still to come. The other dogs' statuses, dates, details and order, and the saved history, are just what they are without it.
10. Every line after the header is blank or is read as a row of its own, or else the run stops.
11. A history that's already saved still opens, even if its files would now be refused.
12. Listing a faultless, fully timed log newest first changes no dog's place, status or date.

## Other rules

### Reading the files
- A row that can't be understood, or that's dated after the report, stops the run with its file and line. A line is blank if it's empty, or has a blank cell for each column.
- A CR by itself is a line break. Unicode's line separator is only a space.
- In a pen's name, any numeral counts as a digit, even ② or Ⅳ. A picture, such as an emoji, is neither a letter nor a digit.
- For the limit of 100 dogs, a dog's first and last moves are those of the history that's used, after any second try.

### Days and times
- Infectious days are whole calendar days. With `infectious_from_exposure` at 0, a dog counts as infectious for all of the day of its exposure, even the hours before it, so it can expose a dog that it had already left.
- Times are the shelter's own clock, with no zones. A dog that enters a pen at the very time that another leaves hasn't met it.
- An exposure can come back to a dog by a longer way round, through companions that met it on different days. That errs toward a longer quarantine, and also applies to a dog that tested positive.

### Flagged dogs
- A flag holds a dog even if the gap is nowhere near the outbreak. A dog that's only in the tests file is held whatever its row is, even a vaccination or a titer, and WHAT MOVED says that it isn't in the log.
- A dog with no arrival counts as having been in its first pen all along. Time in an unknown place exposes nobody.

### Warnings
- The warnings about single dogs come first. There's one for each flagged dog that was positive or exposed, and one for a dog that has left, until its release date.
- A test of a dog that the log has outside isn't a contradiction, since an adopter may report one. If it's positive, a warning asks for the row to be checked.
- The warning about the limit on tracing comes next, and gives its dogs in order of name.
- Warnings about pens that look alike come last, in the order that the later pens appear in the file, reading `from` before `to`. Each later pen is paired with the first that it matches, and both are given as they're first written. Unicode's hyphen and non-breaking hyphen count as hyphens, but dashes don't. Nothing is paired with `outside` or `unknown`.

### The rest of the report
- If quarantine is shorter than the time that an exposed dog may be infectious, TIMINGS says that the dog is kept for the longer of the two.
- When a change to the log moves a date, the reasons are all the changed rows of that dog and of the dogs on its old and new chains, including a day's moves that were put in another order, and any doubt of theirs that both reports have. Some of those may have made no difference.
- When results move a date, the reasons come from one chain: the one that sets the later of the old and new dates. They are its test, if that's new or withdrawn, and each change to the protection of a dog on it, on the day of that dog's exposure. So there may be several, of which one would have been enough.
- A timing of protection that's removed along with its last rows isn't a change of timings. The withdrawn rows are the reasons.
- Under `--current`, the count under the table is of the dogs that have no row, including any that WHAT MOVED lists.
- A dog that's `not exposed` has no details, even if it has a vaccination or a titer.
- `Contacts that don't count` only has companions that do count as infectious, within their test's limit. It leaves out those that only the protected dog itself could have infected.

### The history file
- A `--history` file that isn't a history is never overwritten. If two different reports are run at once, the next is compared with the one that finished last.
