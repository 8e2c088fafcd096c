# Kennel Exposure Report

A terminal tool that works out which shelter dogs were exposed to an illness through shared pens, and when each can leave quarantine. It shows the contacts behind every date, and what has moved since the last report.

## Running it
Build it with `stet build`, and try the example:

    cp -r example tmp/try && cd tmp/try
    ../main moves.csv tests.csv disease.csv --history history.json --today 2027-01-06
    echo 2027-01-01,Milo,positive >> tests.csv
    ../main moves.csv tests.csv disease.csv --history history.json --today 2027-01-06

That prints [a first report](example/first-report.txt), and then [one that the backdated result has revised](example/second-report.txt). Leave out `--today` to report on today.

The tool creates the `--history` file, and keeps in it the inputs of the last two reports. Use the same one each time, and a separate one for each disease. Running a report again, on the same day with the same files, shows the same changes again. A history from an earlier version still opens, even if the files in it would now be refused.

It exits with 0 after a report, 1 for a mistake in a file, 2 for a wrong command or a file that can't be read, and 3 if the report or the history couldn't be written.

## A report to print each morning
Add `--current` to leave out the dogs that have gone. A dog whose place is `outside` then gets no row and no details, unless its release date is after the report's date or it's on HOLD. A dog that has come back is shown as usual. A line under the table counts the rest:

    4 dogs that have left aren't shown.

They still expose others, and are still named in their contacts, chains and reasons. TIMINGS, WARNINGS and WHAT MOVED are unchanged, so a date that moves is shown even if its dog has gone. The option isn't remembered, and the history is the same with it or without.

## The files
All three are CSV in UTF-8, with a header. Other columns are ignored. Capitals and repeated spaces in names don't matter, but two dogs need different names.

**Invisible characters.** In any cell, tabs, other white space and U+2800 count as spaces. Control characters such as Ctrl-Z are dropped, as are U+FFFC and all that Unicode says to ignore, such as a zero-width space. Any other character counts, even if your font shows nothing for it or it looks like another.

**A row is one line.** A line break inside any cell, even in the header or an ignored column, stops the run with the file and the row's first line. Remove the stray quote, which may be a ditto mark, or put the note on one line. A real note of several lines is refused too, since nobody can tell it from rows that are lost between two stray quotes. Quoted cells on one line work as usual.

**Moves** has `date,dog,from,to`. A date is `2027-01-06` or `2027-01-06 14:30`. Write `outside` for an intake, an adoption or a foster stay, and `unknown` if you don't know. A place with no letter or digit, of any script, reads just as `unknown` does: a ditto mark, `??`, `-` or nothing. Any other word is a pen, even `n/a` or `ditto`, so spell each pen the same way every time. Pens whose names match once capitals, spaces and hyphens are ignored, such as `Pen 1` and `Pen1`, are still different pens, but the report warns about them. Rows may be in any order, except that a dog's moves on one day go in the order they happened unless they have times.

**`Stray` or `Adopted` in place of `outside`.** If more than 100 dogs' first moves come from one pen, or more than 100 dogs' last moves go to one pen, the run stops at once and names that pen, whatever the tests say. Write `outside` for an intake or an adoption. Up to 100 are accepted, and the word is then a pen like any other. The tool can't tell such a word from a real pen, so one that now holds more than 100 dogs is refused too.

**Moves that share a time** are taken in the order of the file. If that gets a dog flagged, its history is tried once more, with every set of its moves that share a date and time taken last row first, so that a log may be listed newest first. A day on which one of its moves has no time is left alone. That history is used only if it has no flag at all, and no other order is tried.

**Tests** has `date,dog,result`. The date is when the sample was taken or the vaccine given. The result is `positive`, `negative`, `vaccinated` or `protective titer`, whatever its capitals. **Only a vet can judge which dogs' vaccinations and titers to enter, and for which illnesses.** The tool takes every such row as full protection against this disease.

**Disease** has `timing,days`, with these eight rows, of which the last three may be left out. A vaccination or a titer whose timing is missing stops the run. Each is a whole number of days from 0 to 365. The example's numbers are made up, so get yours from a vet.

| Timing | Meaning |
|-|-|
| `infectious_before_positive` | A dog is infectious from this many days before a positive test, |
| `infectious_after_positive` | through this many days after it. |
| `infectious_from_exposure` | An exposed dog may be infectious from this many days after an exposure, |
| `infectious_through_exposure` | through this many days after it. |
| `quarantine` | Quarantine covers this many whole days after the last exposure. |
| `trace_after_infectious` | A positive test is traced through this many days after the last day on which it makes its dog infectious. Without this row, it's eight times `infectious_through_exposure`, even if that's over 365. |
| `protected_after_vaccination` | A vaccination protects a dog from this many days after its date. |
| `protected_before_titer` | A protective titer protects a dog from this many days before its date. |

## The rules
- **Exposure.** A dog is exposed on each day that it's in a pen at the same time as a dog that counts as infectious that day, by a test or by an exposure of its own, unless it's protected that day. A move with no time puts the dog in both pens for the whole day, as far as its timed moves allow. If the dog is on HOLD, or left the same place twice that day, its rows may be out of turn, so a stay is only shortened by the times of its own two moves.
- **Release.** A dog may leave the day after its quarantine has run and it no longer counts as infectious. The day of exposure is day 0, so 14 days of quarantine after 1 January cover all of 15 January, and the dog may leave on the 16th. A negative test shortens nothing.
- **Protection.** It starts on the earliest day that any of the dog's vaccinations or titers gives, and doesn't lapse. Contacts on protected days bring no quarantine and aren't passed on, and are listed under `Contacts that don't count`. An earlier exposure counts in full, and is still passed on. A dog that has no date is `protected` if a contact would have exposed it but for its own protection, and otherwise `not exposed`. Protection lifts no hold, and doesn't change the rules against mutual exposure.
- **A positive test outranks protection.** It counts in full, and sets aside that dog's vaccinations and titers dated up to its last infectious day, so the dog's earlier contacts count again. Later rows count, but protect no day up to then.
- **Where a titer would help.** If titers have a timing, a dog in `quarantine` that has never tested positive is given the last day on which a protective titer would reach back to its first exposure that would, by itself, give a release date after the report's date. There's no advice if that last day has passed.
- **What moved.** Vaccinations and titers get no `New:` or `Withdrawn:` line, but are named as reasons, also for dogs further down a chain. So is a positive test that moves a date by setting protection aside.
- **Days to come.** Dogs are taken to stay where they are. Contacts that haven't happened yet count, and are marked `[expected]`. The report says what separating the dogs would gain.
- **Mutual exposure.** An exposure never goes straight back to the dog that it came from. Dogs that met the same infectious dog on the same day can pass that exposure to each other once. That second round doesn't start a third among them, but it still reaches any other companion. So once a pen's dogs stop moving and testing positive, their quarantine ends. But dogs that keep parting and meeting again, as for weekly outings or a playgroup, can keep exposure going until tracing reaches its limit. So can a log that leaves several dogs in two pens at once.
- **The limit on tracing.** A positive test's chains expose nobody after its last traced day, expected contacts included. Up to then, a chain may have any length. An exposure counts if any one test's chain reaches it within that test's own limit, and it brings the full quarantine. The chain that's shown is a shortest of those that count. A warning names each dog that a counted exposure would have been passed straight on to but for the limit, if that day is after its last counted exposure or it has none. It leaves out contacts on protected days and dogs that are outside, and holds no dog.
- **Gaps and contradictions.** A dog is put on HOLD until the log is corrected if it has no moves, didn't arrive from `outside`, leaves a place that it wasn't in, or spends time in an unknown place. Meanwhile it counts as being in every pen that the conflicting rows name, and those contacts are marked `[housing in doubt]`.

## Limits
- **Protection is all or nothing.** The tool can't tell whether a vaccine took, a course is complete or a titer came from a fresh infection, and it never lets protection run out. A row that shouldn't be there can free its dog and every dog further down the chain.
- **The limit on tracing can miss an exposure.** The files can't tell when an illness has died out, and it may still be spreading after the last traced day. Get the number for `trace_after_infectious` from a vet.
- **Other slips in a pen's name aren't caught.** A dog that's logged into `Pne 1` or `Pen 11` in place of `Pen 1` may be "not exposed", and nothing is flagged until its next move.
- **The second try gets no warning, and can cover up a forgotten move.** Say that Bo's move from A to B isn't logged, and he later goes from B to A and back, with one time on both rows. The second try makes that a visit from A to B and back, so he's in A with no flag, and his stay in B is missed.
- **An extra contact may bring a date forward.** It can turn a first round into a second, which then goes no further among those dogs. If Bo exposes Ann and Cy, Ann can pass that to Cy. But if Ann and Cy had both met the dog that exposed Bo, on the same day, then Bo's exposing her is already the second round, so she doesn't, and Cy leaves sooner. A contact that's in doubt can do this too, to a dog that isn't on HOLD. A new positive result never brings a date forward.
- **A pen has two rounds.** An illness could take more, by going through the pen's dogs one after another. A dog that joins after the second round is "not exposed".
- **A flagged dog's companions aren't held.** A dog may have been exposed while it was in an unknown place, but its next pen mate is still "not exposed", with no warning.

## What's proved, and what's only tested
The proofs start from the rows of the three files, once those have been read, so they can't catch a row that's misread or lost in reading. They end at the dates, statuses, changes and lists of dogs, before those are printed. They cover every run that finishes, and don't show that a run does.

**Proved**
- **The files.** Each dog in them is listed once, with just its own moves. Every positive row counts, for its own dog and day, and no other row does. Putting a dog's moves in order loses none, and puts none before one that surely came earlier.
- **Flags.** A dog is flagged just when its ordered moves don't make an unbroken history. A flagged dog's status is always HOLD. The second try is only used where it turns a broken history into an unbroken one.
- **Newest first.** A dog whose moves all have times isn't flagged if its rows make an unbroken history when they're listed the other way round. That its place, status and date stay the same is only tested.
- **Contacts.** A dog counts as being in a pen at just the times that its ordered moves say, doubtful stays included. Two dogs are in contact on just the days when their stays in one pen overlap.
- **Protected days.** A dog is protected on just the days that the rules above give, from its own rows and positive tests.
- **Exposure.** Every exposure follows the rules above, by a chain that starts at a positive test, stays within that test's limit and reaches no dog on a protected day. No exposure that follows from them is left out. The contacts that don't count are just those that would come next in such a chain, but fall on a protected day. Within the limit, a second round reaches an unprotected dog that had no part in the first, whenever it joined the others.
- **Release.** No release date comes before the dog's quarantine has run, or while it counts as infectious. None is later than one of the dog's own tests or exposures asks. The same holds of the date that it would have if it were housed alone, given its tests and its exposures so far.
- **Status.** A dog with no flag is "cleared" just when its date has come, and "positive" just while a positive test makes it infectious. With no positive test or exposure, it's "protected" if it has a contact that doesn't count, and otherwise "not exposed".
- **Quarantine ends.** Whatever the log says, no date is later than an exposure on the last traced day of the latest positive test would give.
- **A quiet pen gets out,** however high the limit on tracing is, and whatever happens in other pens. Say that after some day, no dog enters or leaves a pen, and none of its dogs tests positive or has a stay in doubt. Then none of their dates is later than two more rounds of exposure and a quarantine would give. The first round takes the longer of `infectious_after_positive` and `infectious_through_exposure`, and the second takes `infectious_through_exposure`. With the example's timings, they may all leave within 32 days.
- **The limit's warning** has just the dogs that are described under "The limit on tracing" in the rules.
- **New results.** Adding positive or negative results, for any dogs and days, brings no date forward and lifts no hold.
- **New vaccinations and titers.** Adding them, for any dogs and days, makes no date later, and gives none to a dog that had none. A chain that would count without protection still counts, unless it reaches a dog on one of its protected days.
- **A titer's last day** is the last on which a titer would reach back to each of the dog's exposures whose quarantine isn't over. It's never before the report's date.
- **The dogs that are shown.** Without `--current`, every dog is listed. With it, a dog is left out just when it's outside, has no flag and has no release date still to come. So none is left out while it has a day of infection or quarantine to run. The rest keep their order. That their rows and details stay the same is only tested.
- **Changes.** The list of changes has just the dogs whose date or hold has moved, each with the old one and the new one. The old one is worked out again from the last report's files, so a date that a new version of the tool moves isn't listed. Each change has a reason, but the proof would accept any words for it.
- **The history** is only saved after the report has been written out.

**Only tested**
- Reading the files: that no line is lost, which places are unknown, and which logs are refused for having over 100 dogs start or end in one pen.
- Matching names whatever their capitals, spaces and invisible characters, and ordering a day's moves that have no times or the same time, on either try.
- What's printed. The table, warnings, contacts, chains, advice and changes are read back from the report's text and compared with a slow model. That uses generated logs of five dogs, with mistakes and several moves a day, with and without vaccinations and titers. The rest of the wording is checked by examples.
- That `--current` removes just those dogs' rows and details, counts them, and changes nothing else in the report or the history.
- Finding the pens whose names look alike.
- That the chain that's shown is a shortest one.
- Which rows are named as set aside or as starting a dog's protection, which dogs are advised a titer, and that taking it ends their quarantine.
- That the reason given for a change is the right one, that no row is wrongly called new or withdrawn, and that a contact names the right pen and is marked if it's in doubt.
- That leaving out a move's time, or a move that the dog's next one gives away, hides no contact. A visit that took no time at all can be hidden that way.
- That the command compares with the right report, that the history survives a crash, and that it opens even if its files would now be refused.
- Size: a year of 5,000 dogs and 32,000 moves, which takes a few seconds. A yard that 40 dogs share every day is slower, and more so with many positive tests close together, since each is traced to its own limit. Timed by hand, a year with four tests took about 15 seconds, and two months with one every day about 25. A year with 40 weekly tests took nearly three minutes, and the next morning's report took eight.

**Checked as it runs**
- Any index or sum that the compiler couldn't show to be safe, that each step of a printed chain has a contact behind it, and that each vaccination or titer that's assessed has its timing. If one of those fails, the tool stops with 101 and leaves the history as it was.
