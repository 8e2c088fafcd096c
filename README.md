# Kennel Exposure Report

When a shelter dog tests positive, the manager needs to know which dogs shared its pen, and when each of them can leave quarantine. This terminal tool works that out from a log of moves between pens, a file of test results and the disease's timings. Its report gives each dog's release date, the contacts behind that date, and what has moved since the last report.

Read [the limits](#limits) before you rely on it, since some slips in the files can hide an exposure.

## Try it
The folder example/ has a shelter of six dogs. These are some of the rows of its move log:

```csv
date,dog,from,to
2026-12-14,Rex,outside,Pen 1
2026-12-15,Bella,outside,Pen 1
2026-12-28 09:00,Bella,Pen 1,Pen 3
```

These are its test results:

```csv
date,dog,result
2026-12-29,Rex,positive
2026-12-30,Olive,negative
```

Run these commands from the project's top folder. They start afresh each time, so they always print the same report.

```sh
stet build
rm -f tmp/example-history.json
tmp/main example/moves.csv example/tests.csv example/disease.csv --history tmp/example-history.json --today 2027-01-06
```

The heart of [the report](example/first-report.txt) is this table:

```text
RELEASE DATES
  Dog    Place      Status       Last exposure          Release
  Scout  Pen 2      HOLD         -                      on hold
  Rex    Isolation  positive     -                      2027-01-09
  Bella  Pen 3      quarantine   2026-12-28             2027-01-12
  Milo   Pen 4      quarantine   2027-01-02             2027-01-17
  Pip    Pen 4      quarantine   2027-01-09 [expected]  2027-01-24
  Olive  Pen 1      not exposed  -                      no quarantine
```

Rex exposed Bella, who then exposed Milo, who exposed Pip. Pip still lives with Milo, so his last exposure is one that's expected if nobody moves them. The log has Scout leaving a pen that he never entered. A dog with such a gap or contradiction is *flagged*, and it stays on HOLD until the log is corrected.

Now say that a late result comes back for Milo:

```sh
cp example/tests.csv tmp/example-tests.csv
echo 2027-01-01,Milo,positive >> tmp/example-tests.csv
tmp/main example/moves.csv tmp/example-tests.csv example/disease.csv --history tmp/example-history.json --today 2027-01-06
```

[The new report](example/second-report.txt) says which dates have moved, and why. That part begins like this:

```text
WHAT MOVED
  2 dogs have been revised since the report of 2027-01-06.
  New: Milo's positive test of 2027-01-01.
  Bella: 2027-01-12 -> 2027-01-17 (5 days later)
    Because of Milo's positive test of 2027-01-01, which is new.
```

## Running it on your own files
Give it the moves, the tests and the disease, in that order, and leave out `--today` to report on today.

The tool creates the `--history` file, and keeps in it the files behind the last two reports. Use the same one each time, and a separate one for each disease. Running a report again, on the same day with the same files, shows the same changes again. A history from an earlier version still opens, even if the files in it would now be refused.

For a report to print each morning, add `--current`, which leaves out the dogs that have gone. A dog whose place is `outside` then gets no row and no details, unless its release date is after the report's date or it's on HOLD. A line under the table counts those that are left out. They still expose others, and are still named in contacts, chains, warnings and WHAT MOVED. The option isn't remembered from one run to the next.

The tool exits with 0 after a report, 1 for a mistake in a file, 2 for a wrong command or a file that can't be read, and 3 if the report or the history couldn't be written.

## The three files
Each file is CSV in UTF-8, with a header. Other columns are ignored. Capitals and repeated spaces in names don't matter, but two dogs need different names.

**The move log** has the columns `date,dog,from,to`. A date is written `2027-01-06` or `2027-01-06 14:30`. Write `outside` for an intake, an adoption or a foster stay, and `unknown` if you don't know the place. Any other word is a pen, so spell each pen the same way every time. Rows may be in any order, except that a dog's moves on one day go in the order they happened unless they have times.

**The test results** have the columns `date,dog,result`. The date is when the sample was taken or the vaccine given. The result is `positive`, `negative`, `vaccinated` or `protective titer`, whatever its capitals. A titer is a blood test for antibodies. **Only a vet can judge which dogs' vaccinations and titers to enter, and for which illnesses.**

**The disease file** has the columns `timing,days`, and the eight rows below. Each gives a whole number of days from 0 to 365. The last three may be left out, but a vaccination or a titer whose timing is missing stops the run. The example's numbers are made up, so get yours from a vet.

| Timing | Meaning |
|-|-|
| `infectious_before_positive` | A dog is infectious from this many days before a positive test, |
| `infectious_after_positive` | through this many days after it. |
| `infectious_from_exposure` | An exposed dog may be infectious from this many days after an exposure, |
| `infectious_through_exposure` | through this many days after it. |
| `quarantine` | Quarantine covers this many whole days after the last exposure. |
| `trace_after_infectious` | A positive test is traced through this many days after the last day on which it makes its dog infectious. Without this row, it's eight times `infectious_through_exposure`, even if that's over 365. |
| `protected_after_vaccination` | A vaccination protects a dog from this many days after its date. |
| `protected_before_titer` | A protective titer protects a dog from this many days before its date. |

## The rules
- **Exposure.** A dog is exposed on each day that it's in a pen at the same time as a dog that counts as infectious that day, unless it's protected that day. A dog counts as infectious because of a positive test, or an exposure of its own. So exposure passes along a *chain* of companions that starts at a positive test.
- **Release.** A dog may leave the day after its quarantine has run and it no longer counts as infectious. The day of exposure is day 0, so 14 days of quarantine after 1 January cover all of 15 January, and the dog may leave on the 16th. A negative test shortens nothing.
- **Flagged dogs.** A dog's history is *unbroken* if it arrived from `outside`, always left the place that it was in, and spent no time in an unknown place. Any other dog is flagged, as is one with no moves at all, and is on HOLD until the log is corrected. Meanwhile it counts as being in every pen that the conflicting rows name, and those contacts are marked `[housing in doubt]`.
- **Days to come.** Dogs are taken to stay where they are. Contacts that haven't happened yet count, and are marked `[expected]`. The report says what separating the dogs would gain.
- **Mutual exposure.** Left alone, pen mates would expose each other forever, so two rules stop that. One is that an exposure never goes straight back to the dog that it came from. The other is about dogs that met the same infectious dog on the same day, which is their *first round* of exposure. They can pass that exposure to each other once, which is their *second round*. It doesn't start a third among them, but it still reaches any other companion. So once a pen's dogs stop moving and testing positive, their quarantine ends.
- **The limit on tracing.** Dogs that keep parting and meeting again, as for weekly outings or a playgroup, can keep exposure going in spite of those rules. So can a log that leaves several dogs in two pens at once. Each positive test therefore has a last traced day, which `trace_after_infectious` sets, and its chains expose nobody after that day, expected contacts included. Up to then, a chain may have any length. An exposure counts if any one test's chain reaches it within that test's own limit, and it brings the full quarantine. The chain that's shown is a shortest of those that count.
- **The warning about that limit.** A warning names each dog that a counted exposure would have been passed straight on to but for the limit, if that day is after its last counted exposure or it has none. It leaves out contacts on protected days and dogs that are outside, and it holds no dog.
- **Protection.** A dog is protected from the earliest day that any of its vaccinations or titers gives, and that doesn't lapse. Contacts on protected days bring no quarantine and aren't passed on, and are listed under `Contacts that don't count`. An earlier exposure counts in full, and is still passed on. A dog that has no date is `protected` if a contact would have exposed it but for its own protection, and otherwise `not exposed`. Protection lifts no hold, and doesn't change the rules against mutual exposure.
- **A positive test outranks protection.** It counts in full, and sets aside that dog's vaccinations and titers dated up to its last infectious day, so the dog's earlier contacts count again. Later rows count, but protect no day up to then.
- **Where a titer would help.** If titers have a timing, a dog in `quarantine` that has never tested positive is given the last day on which a protective titer would reach back to its first exposure that would, by itself, give a release date after the report's date. There's no advice if that last day has passed.
- **What moved.** WHAT MOVED lists each dog whose date or hold has changed since the last report, with the reasons. Each positive test that was added or removed gets a `New:` or `Withdrawn:` line. Vaccinations and titers don't, but they're named as reasons, also for dogs further down a chain. So is a positive test that moves a date by setting protection aside.

## Special cases in the files
- **Moves with no time.** Such a move puts the dog in both pens for the whole day, as far as its timed moves allow. If the dog is flagged, or left the same place twice that day, its rows may be out of turn, so a stay is only shortened by the times of its own two moves.
- **Moves that share a time.** They're taken in the order of the file. If that gets a dog flagged, its history gets a *second try*, with every set of its moves that share a date and time taken last row first, so that a log may be listed newest first. A day on which one of its moves has no time is left alone. The second try is used only if it leaves no flag at all, and no other order is tried.
- **Unknown places.** A place with no letter or digit, of any script, reads just as `unknown` does. That includes a ditto mark, `??`, `-` and an empty cell.
- **Pens that look alike.** Pens whose names match once capitals, spaces and hyphens are ignored, such as `Pen 1` and `Pen1`, are still different pens, but the report warns about them.
- **`Stray` or `Adopted` in place of `outside`.** If more than 100 dogs' first moves come from one pen, or more than 100 dogs' last moves go to one pen, the run stops at once and names that pen, whatever the tests say.
- **A row is one line.** A line break inside any cell, even in the header or an ignored column, stops the run with the file and the row's first line. Remove the stray quote, which may be a ditto mark, or put the note on one line. Quoted cells on one line work as usual.
- **Invisible characters.** In any cell, tabs, other white space and U+2800 count as spaces. Control characters such as Ctrl-Z are dropped, as are U+FFFC and all that Unicode says to ignore, such as a zero-width space.

## Limits

### Slips in the files that can pass with no warning
- **`Outside` for a yard hides contacts.** It means that the dog has left the shelter, where it meets nobody. Call the yard `Yard`.
- **`00:00` counts as a real time.** A spreadsheet may add it to every plain date. A dog that enters a pen on the day that a positive dog leaves it is then `not exposed`.
- **A new dog with an old dog's name inherits its protection,** since the two are taken for one dog. `--current` hides the names that have been used.
- **A repeated row with no time can pass for a real move.** If a dog goes to the clinic and back, and the first of those rows is entered again, it's taken to be in the clinic from then on.
- **A day's rows that are out of order can hide a contact,** or get a dog flagged, if any of them has no time.
- **A positive test that's dated a year early is taken as long over.** If the dog was in the shelter then, it's `cleared`, and its new pen mate is `not exposed`.
- **The second try gets no warning, and can cover up a forgotten move.** Say that Bo's move from A to B isn't logged, and he later goes from B to A and back, with one time on both rows. The second try makes that a visit from A to B and back, so he's in A with no flag, and his stay in B is missed.
- **Most slips in a pen's name aren't caught.** A dog that's logged into `Pne 1`, `Pen 01` or `Pen 11` in place of `Pen 1` may be `not exposed`, and nothing is flagged until its next move. The same goes for a character that only looks like another, such as a curly apostrophe, or one that your font doesn't show and that isn't listed above.
- **Words such as `n/a`, `TBD` and `ditto` are pens,** so they get no flag. So are `Stray` and `Adopted`, for up to 100 dogs, and a dog that was adopted months ago can then be exposed there.
- **A negative test of a dog that has left gets no warning,** though it may be the only sign of a return that wasn't logged.
- **A file that's cut short may still be read,** with half of a pen's name or of a number. TIMINGS shows the numbers that were used.

### Where the rules can miss an exposure, or surprise you
- **Protection is all or nothing.** The tool can't tell whether a vaccine took, a course is complete or a titer came from a fresh infection, and it never lets protection run out. A row that shouldn't be there can free its dog and every dog further down the chain.
- **The limit on tracing can miss an exposure.** The files can't tell when an illness has died out, and it may still be spreading after the last traced day. The warning doesn't name a dog that has left, even yesterday. Get the number for `trace_after_infectious` from a vet.
- **A pen has two rounds, however many dogs are in it.** An illness could take more, by going through the pen's dogs one after another. A dog that joins once the second round has run its course is `not exposed`.
- **An extra contact may bring a date forward.** It can turn a first round into a second, which then goes no further among those dogs. If Bo exposes Ann and Cy, Ann can pass that to Cy. But if Ann and Cy had both met the dog that exposed Bo, on the same day, then Bo's exposing her is already the second round, so she doesn't, and Cy leaves sooner. A contact that's in doubt can do this too, to a dog that isn't on HOLD. A new positive result never brings a date forward.
- **A flagged dog's companions aren't held.** A dog may have been exposed while it was in an unknown place, but that doesn't count, and its next pen mate is `not exposed`, with no warning.
- **A flagged dog can still have contacts that are missed.** One that arrives twice is taken to leave its first pen at the second arrival. One that's sent to two pens at once is in both until its next move, or else through the report's date, and on the days to come it's only in the pen of the later row.
- **A dog that left on HOLD stays in the report,** even with `--current`, until its rows are corrected.
- **A visit that takes no time still counts.** A dog that's logged in and out of a pen at 10:00 meets one that enters at 10:00, though it wouldn't have if it had come in at 09:59.

### Files that are refused though nothing is wrong
- **Two ignored columns with one heading stop the run.** Rename one of them.
- **A real note of several lines stops the run,** since nobody can tell it from rows that are lost between two stray quotes.
- **A real pen that now holds more than 100 dogs stops the run,** since the tool can't tell it from a word such as `Adopted`.

### The history file
- **Changing a file in any way, or reporting on another day, uses up WHAT MOVED.** Even a blank line, or a look ahead with `--today`, makes a new report, and the next is compared with that one. So keep each report that shows a change, and look ahead with another history file.
- **The history copies ignored columns, and may be readable by everyone.** It holds the three files whole, with any phone numbers or notes, and doesn't take on their permissions. Keep it in a private folder.
- **A date that a new version of the tool moves isn't shown as moved,** since the last report's dates are worked out again from its files.

### Speed
- **A daily yard with many positive tests takes minutes,** since each test is traced to its own limit. A year of 5,000 dogs in small pens takes seconds. For a yard that 40 dogs share every day, a year with four tests took about 15 seconds, and two months with one every day took about 25. A year with 40 weekly tests took nearly three minutes, and the next morning's report took eight.

## What's proved, and what's only tested
The compiler proves some of the rules for every possible input. The rest are tested, which only tries some inputs.

### Proved
The proofs start from the rows of the three files, once those have been read, so they can't catch a row that's misread or lost in reading. They end at the dates, statuses, changes and lists of dogs, before those are printed. They cover every run that finishes, and don't show that a run does.

- **The files.** Each dog in the files is listed once, with just its own moves. Every positive row counts, for its own dog and day, and no other row does. Putting a dog's moves in order loses none, and puts none before one that surely came earlier.
- **Flags.** A dog is flagged just when its moves, once they're in order, don't make an unbroken history. A flagged dog's status is always HOLD. The second try is only used where it turns a broken history into an unbroken one.
- **Newest first.** A dog whose moves all have times isn't flagged if its rows make an unbroken history when they're listed the other way round. That its place, status and date stay the same is only tested.
- **Contacts.** A dog counts as being in a pen at just the times that its ordered moves say, doubtful stays included. Two dogs are in contact on just the days when their stays in one pen overlap.
- **Protected days.** A dog is protected on just the days that the rules above give, from its own rows and positive tests.
- **Exposure.** Every exposure follows the rules above, by a chain that starts at a positive test, stays within that test's limit and reaches no dog on a protected day. No exposure that follows from them is left out. The contacts that don't count are just those that would come next in such a chain, but fall on a protected day. Within the limit, a second round reaches an unprotected dog that had no part in the first, whenever it joined the others.
- **Release.** No release date comes before the dog's quarantine has run, or while it counts as infectious. None is later than one of the dog's own tests or exposures asks. The same holds of the date that it would have if it were housed alone, given its tests and its exposures so far.
- **Status.** A dog with no flag is "cleared" just when its date has come, and "positive" just while a positive test makes it infectious. With no positive test or exposure, it's "protected" if it has a contact that doesn't count, and otherwise "not exposed".
- **Quarantine ends.** Whatever the log says, no date is later than an exposure on the last traced day of the latest positive test would give.
- **A quiet pen gets out.** This holds however high the limit on tracing is, and whatever happens in other pens. Say that after some day, no dog enters or leaves a pen, and none of its dogs tests positive or has a stay in doubt. Then none of their dates is later than two more rounds of exposure and a quarantine would give. The first round takes the longer of `infectious_after_positive` and `infectious_through_exposure`, and the second takes `infectious_through_exposure`. With the example's timings, they may all leave within 32 days.
- **The warning about the limit on tracing.** It has just the dogs that the rules above describe.
- **New results.** Adding positive or negative results, for any dogs and days, brings no date forward and lifts no hold.
- **New vaccinations and titers.** Adding them, for any dogs and days, makes no date later, and gives none to a dog that had none. A chain that would count without protection still counts, unless it reaches a dog on one of its protected days.
- **Advice on titers.** The day that's given is the last on which a titer would reach back to each of the dog's exposures whose quarantine isn't over. It's never before the report's date.
- **The dogs that are shown.** Without `--current`, every dog is listed. With it, a dog is left out just when it's outside, has no flag and has no release date still to come. So none is left out while it has a day of infection or quarantine to run. The rest keep their order. That their rows and details stay the same is only tested.
- **Changes.** The list of changes has just the dogs whose date or hold has moved, each with the old one and the new one. The old one is worked out again from the last report's files, so a date that a new version of the tool moves isn't listed. Each change has a reason, but the proof would accept any words for it.
- **The history file.** It's only saved after the report has been written out.

### Only tested
- **Reading the files.** Tests check that no line is lost, which places are unknown, which logs are refused for a crowded pen, and that names match whatever their capitals, spaces and invisible characters.
- **The order of a day's moves.** Tests check the order of moves that have no times or the same time, on either try. They also check that leaving out a move's time, or a move that the dog's next one gives away, hides no contact. A visit that took no time at all can be hidden that way.
- **What's printed.** The table, warnings, contacts, chains, advice and changes are read back from the report's text and compared with a slow model. That uses generated logs of five dogs, with mistakes and several moves a day, with and without vaccinations and titers. The rest of the wording is checked by examples.
- **The details of a report.** Tests check that the chain that's shown is a shortest one, that a contact names the right pen and is marked if it's in doubt, and that pens whose names look alike are found.
- **`--current`.** Tests check that it removes just those dogs' rows and details, counts them, and changes nothing else in the report or the history.
- **Vaccinations and titers.** Tests check which rows are named as set aside or as starting a dog's protection, which dogs are advised a titer, and that taking it ends their quarantine.
- **Reasons.** Tests check that the reason given for a change is the right one, and that no row is wrongly called new or withdrawn.
- **The history file.** Tests check that the command compares with the right report, that the history survives a crash, and that it opens even if its files would now be refused.
- **Size.** A script runs a year of 5,000 dogs and 32,000 moves. The times for a yard were taken by hand.

### Checked as it runs
The tool checks any index or sum that the compiler couldn't show to be safe, that each step of a printed chain has a contact behind it, and that each vaccination or titer that's assessed has its timing. If one of those checks fails, it stops with 101 and leaves the history as it was.

## Working on it
[AGENTS.md](AGENTS.md) says where the code and the tests are, and [NOTES.md](NOTES.md) has the rules that must always hold and the finer points of the others. Check a change with `stet prove --thorough`, and then `stet test --thorough --scripts`.
