# Notes

## Open questions about the spec
- **Should rule 4 hold even while the log has dogs in two pens at once?** Today it doesn't. If two or more dogs are each sent to two pens at once and not moved again, exposure can circle through those pens, and their pen mates' dates move later with each report until the log is corrected. Stopping that means guessing which pen each dog is in, and perhaps missing an exposure (rule 2), so the longer quarantine is kept. The dogs in doubt are on HOLD, and the report gives the doubt as the reason.
- **May an extra contact bring a date forward?** Today it can, through the rule against mutual exposure. If Bo exposes Ann and Cy, Ann can pass that to Cy. But if Ann and Cy had both met the dog that exposed Bo, on the same day, Bo's exposing her is already the second round among them, so she doesn't, and Cy leaves sooner. A contact that's in doubt can do this too. A new positive result never does.
- **What if quarantine is shorter than the time that an exposed dog may be infectious?** Followed to the letter, those timings would release a dog that still counts as infectious. The dog is kept for the longer of the two, and the report says so.
- **Is the last day of quarantine the release date?** No. The day of exposure is day 0, so 14 days of quarantine after 1 January cover all of 15 January, and the dog may leave on the 16th.
- **When may a dog that tested positive leave?** The spec only times quarantine from an exposure. It may leave the day after it stops counting as infectious, or later if an exposure of its own says so.

## Rules that must always hold
1. A dog is only called exposed if it shared a pen with a dog that counted as infectious then, and every exposure leads back to a positive test.
2. No exposed dog is missed, however long the chain of companions.
3. No dog is released before its quarantine has run from its last exposure, or while it counts as infectious.
4. Dogs that stay together don't keep each other in quarantine forever. The first open question has a case that breaks this.
5. A dog with a gap or a contradiction in its housing history is flagged, and is never cleared.
6. A new positive result, even a backdated one, never brings a release date forward, and every date that moves is shown with its reason.

## Other rules
- A row that can't be understood, or that's dated after the report, stops the run with its file and line. No row is skipped, unless it's blank. A quoted note may have several lines, but one that looks like another dated row stops the run too, since it's probably a stray quote.
- Infectious days are whole calendar days. With `infectious_from_exposure` at 0, a dog counts as infectious for all of the day of its exposure, even the hours before it.
- Times are the shelter's own clock, with no zones. A dog that enters a pen at the very time that another leaves hasn't met it.
- An exposure can come back to a dog by a longer way round, through companions that met it on different days. That errs toward a longer quarantine, and also applies to a dog that tested positive.
- A flag holds a dog even if the gap is nowhere near the outbreak, and even if the dog has left.
- A dog with no arrival counts as having been in its first pen all along. One that's sent to two pens at once counts as being in both until its next move, or else through the report's date.
- Time in an unknown place exposes nobody, since no pen is known. The report warns about each flagged dog that was positive or exposed.
- A test of a dog that the log has outside isn't a contradiction, since an adopter may report one. If it's positive, the report asks for the row to be checked.
- When a change to the log moves a date, the reasons are all the changed rows of that dog and of the dogs on its old and new chains, including a day's moves that were put in another order. Some of those may have made no difference.
- Dogs that have left stay in the report, with a warning until their release date.
- A `--history` file that isn't a history is never overwritten. If two different reports are run at once, the next is compared with the one that finished last.
