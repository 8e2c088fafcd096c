# Notes

## Open questions about the spec
- **What if quarantine is shorter than the time that an exposed dog may be infectious?** Followed to the letter, those timings would release a dog that still counts as infectious. The dog is kept for the longer of the two, and the report says so.
- **Is the last day of quarantine the release date?** No. The day of exposure is day 0, so 14 days of quarantine after 1 January cover all of 15 January, and the dog may leave on the 16th.
- **When may a dog that tested positive leave?** The spec only times quarantine from an exposure. It may leave the day after it stops counting as infectious, or later if an exposure of its own says so.

## Rules that must always hold
1. A dog is only called exposed if it shared a pen with a dog that counted as infectious then, and every exposure leads back to a positive test.
2. No exposed dog is missed, however long the chain of companions.
3. No dog is released before its quarantine has run from its last exposure, or while it counts as infectious.
4. Dogs that stay together don't keep each other in quarantine forever.
5. A dog with a gap or a contradiction in its housing history is flagged, and is never cleared.
6. A new positive result, even a backdated one, never brings a release date forward, and every date that moves is shown with its reason.
