# Kennel Exposure Report

A terminal tool that works out which shelter dogs were exposed to an illness through shared pens, and when each can leave quarantine. It shows the contacts behind every date, and what has moved since the last report.

## Running it
Build it with `stet build`, and try the example:

    cp -r example tmp/try && cd tmp/try
    ../main moves.csv tests.csv disease.csv --history history.json --today 2027-01-06
    echo 2027-01-01,Milo,positive >> tests.csv
    ../main moves.csv tests.csv disease.csv --history history.json --today 2027-01-06

That prints [a first report](example/first-report.txt), and then [one that the backdated result has revised](example/second-report.txt). Leave out `--today` to report on today.

The tool creates the `--history` file, and keeps in it the inputs of the last two reports. Use the same one each time, and a separate one for each disease. Running a report again, on the same day with the same files, shows the same changes again.

It exits with 0 after a report, 1 for a mistake in a file, 2 for a wrong command or a file that can't be read, and 3 if the report or the history couldn't be written.

## The files
All three are CSV in UTF-8, with a header. Other columns are ignored. Capitals in names don't matter, but two dogs need different names.

**Moves** has `date,dog,from,to`. A date is `2027-01-06` or `2027-01-06 14:30`. Write `outside` for an intake, an adoption or a foster stay, and `unknown` (or `?`, or nothing) if you don't know. Any other word is a pen. Rows may be in any order, except that a dog's moves on one day go in the order they happened unless they have times.

**Tests** has `date,dog,result`. The date is when the sample was taken, and the result is `positive` or `negative`.

**Disease** has `timing,days`, with these five rows. Each is a whole number of days from 0 to 365. The example's numbers are made up, so get yours from a vet.

| Timing | Meaning |
|-|-|
| `infectious_before_positive` | A dog is infectious from this many days before a positive test, |
| `infectious_after_positive` | through this many days after it. |
| `infectious_from_exposure` | An exposed dog may be infectious from this many days after an exposure, |
| `infectious_through_exposure` | through this many days after it. |
| `quarantine` | Quarantine covers this many whole days after the last exposure. |

## The rules
- **Exposure.** A dog is exposed on each day that it's in a pen at the same time as a dog that counts as infectious that day, by a test or by an exposure of its own. A move with no time puts the dog in both pens for the whole day.
- **Release.** A dog may leave the day after its quarantine has run and it no longer counts as infectious. A negative test shortens nothing.
- **Days to come.** Dogs are taken to stay where they are. Contacts that haven't happened yet count, and are marked `[expected]`. The report says what separating the dogs would gain.
- **Mutual exposure.** An exposure never goes straight back to the dog that it came from. Dogs that met the same infectious dog on the same day can pass that exposure to each other once. That second round doesn't start a third among them, but it still reaches any other companion. So once the moves and the positive tests stop, every quarantine ends.
- **Gaps and contradictions.** A dog is put on HOLD until the log is corrected if it has no moves, didn't arrive from `outside`, leaves a place that it wasn't in, or spends time in an unknown place. Meanwhile it counts as being in every pen that the conflicting rows name, and those contacts are marked `[housing in doubt]`.

## What's proved, and what's only tested
Given which dogs shared a pen on which days, and which tested positive, these are proved:
- Every exposure follows the rules above, by a chain that starts at a positive test, and no exposure that follows from them is left out.
- No release date comes before the dog's quarantine has run, or while it counts as infectious. None is later than one of the dog's own tests or exposures asks.
- A dog's status is "cleared" just when it has no flag and its date has come, and "not exposed" just when it has no flag, positive test or exposure. A flagged dog's is always HOLD.

It's also proved that a dog is flagged just when its moves, once put in order, don't make an unbroken history, and that the history file is only saved after the whole report has been written out.

The rest is only tested:
- Reading the files, ordering the moves and finding who shared a pen. Release dates are compared with a slow model on generated logs.
- That mutual exposure dies out, that a new positive never brings a date forward, and that each moved date is shown with its reason. These are tried on generated logs that are full of mistakes.
- The wording of the report, and that the history survives a crash.
- Size: a year of 5,000 dogs and 32,000 moves, which takes a few seconds.
