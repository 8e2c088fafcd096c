# Reviews

## 2027-01-06, of ffcc256
Every case uses example/disease.csv and `--today 2027-01-06`, unless it says otherwise.

### Bugs, worst first
**1. Two ditto marks and a date in the wrong form make a row vanish, even a positive test.**

    date,dog,from,to
    2027-01-01,Rex,outside,Pen 1
    2027-01-01,Bo,outside,Pen 1

    date,dog,result,notes
    2027-01-02,Bo,negative,"
    2027-01-03 9:30,Rex,positive,"

- Right: exit 1, with the file and line. NOTES.md says that a row that can't be understood stops the run, and that no row is skipped. Either slip alone does stop it. With both corrected, Rex is positive, and Bo stays until 2027-01-28.
- Seen: exit 0 with no warning, and both dogs are `not exposed`, with `no quarantine`. The date `2027-01-3` does the same. A move is lost in the same way, with no HOLD if it's the dog's last.

**2. A 40-dog shelter with a daily yard and weekly positive tests takes minutes for each report.** This writes its 29,240 moves and 40 tests, one for each dog:

    import datetime as dt
    moves = ["date,dog,from,to"] + [f"2026-01-01 07:00,d{i},outside,P{i//2}" for i in range(40)]
    tests = ["date,dog,result"]
    for k in range(365):
        day = dt.date(2026, 1, 1) + dt.timedelta(k)
        for i in range(40):
            moves += [f"{day} 10:00,d{i},P{i//2},Yard", f"{day} 11:00,d{i},Yard,P{i//2}"]
        if k % 7 == 0 and k // 7 < 40:
            tests.append(f"{day},d{k//7},positive")
    open("moves.csv", "w").write("\n".join(moves) + "\n")
    open("tests.csv", "w").write("\n".join(tests) + "\n")

- Right: seconds, since it's run each morning and after each correction. README.md warns that a yard is slower, but gave 15 and 25 seconds. With just the last of the 40 tests, the same log takes 4 seconds, and 39 of the table's 40 rows are the same.
- Seen: 162 seconds for `--today 2026-12-31`. The next morning's report, with `2026-12-31,d0,positive` added, took 491 seconds. Each ran alone. A similar year with 52 tests and the timings of test/large.py took 368 seconds for its first report, beside other runs.

**3. A faultless log that's listed newest first gets a HOLD and a false exposure, if two of a dog's moves have the same time.** It errs on the safe side, and isn't quiet.

    date,dog,from,to
    2027-01-05 10:00,Bo,Intake,Pen 2
    2027-01-05 10:00,Bo,outside,Intake
    2027-01-02 09:00,Rex,Intake,Isolation
    2026-12-20 09:00,Rex,outside,Intake

    date,dog,result
    2027-01-03,Rex,positive

- Right: Bo is in Pen 2 and `not exposed`, as when these rows are reversed. README.md says that rows with times may be in any order.
- Seen: Bo is in Intake, `on hold, 2027-01-17 or later`, for a contact with Rex three days before he arrived. The same happens if the first row has no time, which README.md doesn't clearly allow or forbid.

### For the owner to decide
README.md or NOTES.md names each of these. I tried them, and each could hurt.
- **Should a name that comes back get a warning?** A Max is vaccinated in March and adopted in April. Another Max arrives in January, and shares a pen with a positive dog. He's `protected`, with `no quarantine`, by the first one's row (given `protected_after_vaccination`). Two dogs need different names, but `--current` now hides the names that have been used.
- **Should the limit's warning name a dog that has just left?** With `trace_after_infectious` at 0, Bo is last exposed on 30 December and joins Cy on the 31st. Cy is adopted on 5 January, after four days on which Bo may have been infectious. There's no warning, and with `--current` Cy isn't mentioned at all.
- **Should going `outside` and back on one day get a warning?** If staff write `Outside` for the yard, a dog that's there with a positive one is `not exposed`. The opposite slip is quiet too: `Adopted` is a pen, where a dog that left last February gets a quarantine.
- **Should `--current` keep a dog that left on HOLD for good?** One that left eleven months ago still has its row and details. It's the first open question in NOTES.md.
- **The limits that the owner has already accepted** behave as README.md says, with no warning:
  - An extra contact with the positive dog brought two dates forward by a week, from `quarantine` to `cleared`.
  - A dog that joins three quarantined dogs after their second round is `not exposed`.
  - So is the new pen mate of a dog that was in an unknown place.
  - So is a dog in `Pen 01` when the positive one is in `Pen 1`, or one whose pen is cut to `Pen` by a file that ends early.

### What else I tried, and found right
- 4,000 random unbroken logs of seven dogs, with and without times, with vaccinations, titers and timings down to 0. Every date, and which dogs are `protected`, matched a separate model in Python.
- On those logs, `--current` kept just the right rows, in order, with the same details and history. Taking each advised titer on its last day (4,602 of them) ended the quarantine, and housing a dog alone (3,733) gave the date that was promised.
- Up to three rounds of edits to each: results and moves added and removed, dogs deleted, and timings and the day changed. WHAT MOVED had every change to the table's dates and holds, no reason wrongly called a result new or withdrawn, and nothing panicked.
- CR and CR LF, a byte-order mark, UTF-16, control characters, accents, wide letters, repeated columns, rows and files, short and long rows, 24:00, a leap second, and the years 0 and 9999.
- A history that's a link, a folder, an input, empty or cut short. Also tests from a pipe, output to a full disk, six runs at once and another time zone.
- A year of 5,775 dogs took 8 seconds with a positive test every day, and 57 with weekly tests and daily playgroups of ten (230,000 moves).

## 2027-01-06, a second review, of b516fcd
The code is the same as above, so those three bugs still stand. These are others, with the same defaults.

### Bugs, worst first
**1. Ditto marks alone can make a row vanish, with every date in the right form.** In the disease file, two are enough:

    timing,days,source
    infectious_before_positive,2,textbook
    infectious_after_positive,10,textbook
    infectious_from_exposure,3,textbook
    infectious_through_exposure,7,Dr Lee
    quarantine,14,"
    trace_after_infectious,120,"

The only test is `2026-10-03,d0,positive`, and each week a new dog takes over the pen:

    import datetime as dt
    moves = ["date,dog,from,to", "2026-10-03,d0,outside,Pen 1"]
    for i in range(1, 14):
        day = dt.date(2026, 10, 3) + dt.timedelta(7 * i)
        moves += [f"{day},d{i},outside,Pen 1", f"{day},d{i-1},Pen 1,outside"]
    open("moves.csv", "w").write("\n".join(moves) + "\n")

- Right: exit 1, with the file and line, or else the vet's 120 days. NOTES.md says that no row is skipped. With `Dr Lee` for each mark, d13 stays until 2027-01-17, and a warning says that d12 has left but should be kept apart.
- Seen: exit 0 with no warning, and d13 is `not exposed`, with `no quarantine`. The only sign is that TIMINGS says 56 days.

A test or a move can be lost too. Each of these should exit with 1, but exits with 0 and no warning. With Rex and Bo in Pen 1 since 2027-01-01, Rex's positive test is lost, and both are `not exposed`, if Bo's row leaves off its empty last cell:

    date,dog,result,vet,notes
    2027-01-02,Bo,negative,"
    2027-01-03,Rex,positive,",cough

The same happens with a stray quote in the header, and an inch mark:

    date,dog,result,"notes
    2027-01-03,Rex,positive,cut 2"

Here every row has all of its cells, but Rex's is lost, so he's in `quarantine` and never `positive`:

    date,dog,result,vet,lab,notes
    2027-01-03,Bo,positive,",Idexx,cough
    ",Rex,",Dr Lee,Idexx,"

And with `2027-01-03,Rex,positive`, this log leaves Bo in Pen 2, `not exposed`:

    date,dog,from,to,by,notes
    2027-01-01,Rex,outside,Pen 1,Jo,
    2027-01-01,Bo,outside,Pen 2,"
    2027-01-04,Bo,Pen 2,Pen 1,",barks

**2. If intakes come from `Stray` in place of `outside`, one positive test leaves a 4,000-row log with no report after 15 minutes.** The shelter holds about 60 dogs, each in its own pen. The test is `2026-06-16,d1000,positive`, taken on the day that the dog arrived.

    import datetime as dt
    moves = ["date,dog,from,to"]
    for i in range(2000):
        day = dt.date(2026, 1, 1) + dt.timedelta(i // 6)
        moves += [f"{day},d{i},Stray,P{i%100}", f"{day + dt.timedelta(10)},d{i},P{i%100},outside"]
    open("moves.csv", "w").write("\n".join(moves) + "\n")

- Right: within seconds, the manager is told that these dogs have no arrival from outside. SPEC.md expects gaps in a log, and only the report would show her this one. The same log takes 0.4 seconds without the test, and 0.1 with `unknown` or `outside` for `Stray`.
- Seen: nothing was printed in 900 seconds, when I stopped it, at 1.7 GB. With 1,000 dogs and the middle one positive on arrival, it took 87 seconds and printed 253,111 lines. With 500 it took 4 seconds. `Adopted` for `outside` is slow too: 33 seconds for a year of 400 dogs.

### For the owner to decide
Each follows README.md and NOTES.md, and each could hurt.
- **Should a repeated row with no time get a warning?** Bo goes from Pen 1 to Clinic and back on 22 December, and the first of those rows is then entered again. He's now in Clinic for good, with no HOLD, and is `not exposed` when his pen mate tests positive.
- **Should a dog that's sent to two pens at once stay in both for the days to come?** Cy is exposed on 5 January, and at 12:00 is logged into both A and B. The dog in B stays until 2027-01-27, but the one in A is `not exposed`, only because its row came first. Cy is on HOLD, with a warning that names no companion.
- **Should a second arrival end a dog's stay in its first pen?** Max shares Pen 1 with Bo, another Max arrives in Pen 2, and weeks later one of them tests positive. Max is on HOLD, with that same warning, but Bo is `not exposed`.
- **Should a negative test of a dog that has left get a warning?** It may be the only sign of a return that wasn't logged. There's none, and `--current` hides the dog.
- **Should `00:00` count as no time?** A spreadsheet may write it for every plain date. Then a dog that enters a pen on the day that a positive dog leaves is `not exposed`, with no warning.
- **Should saving a file again clear WHAT MOVED?** After a new positive, add a blank line or change the line endings, and run the report again to print it. It now says `No release date has moved`, and the `New:` line is gone.

### What else I tried
- 4,000 random timed logs of four dogs, each then shuffled, doubled, or given a repeated row or a blank `to`. None lost a contact with the positive dog up to the report's date. Shuffling changed no row of the table, and each other slip gave a HOLD.
- 2,000 more with half of their times removed. A repeated row gave no HOLD in 8 of 1,000, as in the first question above. Shuffling, which README.md rules out for such rows, lost a contact in 49 of 1,000. Nothing panicked, and WHAT MOVED never had to fall back on `The move log changed.`
- WHAT MOVED was right for a renamed dog, and for moves and results that changed together.
- Unnamed columns, files given in the wrong order, a report given as an input, two logs joined with both headers, and dates with `T`, `Z` or `PM`. Each was read rightly or refused.
- A curly apostrophe, a full-width digit or the Turkish capital `İ` makes another pen, with no warning. I count those among the slips that README.md says aren't caught.
- A history in a missing folder, an old one, a private one, one that's also the output, and a closed output.
- One positive test among 200 dogs in one room took 5 seconds. Among 60 dogs with a 90-day illness it took 1, and among six with timings of 365 days, less.

## 2027-01-07, a third review, of 6be9bd8
The code is still the same, so the five bugs above stand. These are others, with the same defaults. Unless a case gives its own tests, the only one is `2027-01-03,Rex,positive`.

### Bugs, worst first
**1. Some invisible characters in a pen's name still hide an exposure.** Here the last one is U+FFFC, which pasted text can carry in place of a picture:

    printf 'date,dog,from,to\n2027-01-01,Rex,outside,Pen 1\n2027-01-01,Bo,outside,Pen 1\357\277\274' > moves.csv

- Right: Bo stays until 2027-01-28, as he does with a zero-width space there. README.md says that invisible characters in names don't matter. Failing that, the row is refused, or the two pens get a warning.
- Seen: exit 0 with no warning, and Bo is `not exposed`, with `no quarantine`. Nothing is flagged until his next move. The same happens with U+2800, and with control characters such as `\032` (Ctrl-Z, an old mark for the end of a file), `\035` and `\177`. Those three at least show in the table, as `Pen 1�`.

**2. An ordinary note of two lines, with no date in it, stops the run if a later column has a date.** This is valid CSV, as a spreadsheet writes it:

    date,dog,result,notes,reported
    2027-01-03,Rex,positive,"Lethargic, off food
    Started fluids, Cerenia, ampicillin, famotidine",2027-01-04

- Right: a report in which Rex is positive, as when the note is on one line. README.md says that other columns are ignored. NOTES.md allows a note of several lines unless it looks like another dated row, and this one doesn't.
- Seen: exit 1 and no report, with `line 2: a quote mark joins this row to the next: remove it, even if it's a ditto mark`. Removing the quotes only gives another error. A note in the move log does the same.

**3. Two ignored columns with the same heading stop the run.** It's loud, and easy to get round.

    date,dog,from,initials,to,initials
    2027-01-01,Rex,outside,Jo,Pen 1,Al

- Right: a report, since README.md says that other columns are ignored. Two with no heading are accepted.
- Seen: exit 1, with `line 1: two columns have the same name`.

### For the owner to decide
The first could go either way. The rest follow README.md and NOTES.md, and each could hurt.
- **Has a dog met one that passes through at the very time that it enters?** Rex is logged into Clinic and out again at 10:00, and Bo enters at 10:00. Bo stays until 2027-01-18, though NOTES.md says that a dog that enters as another leaves hasn't met it. If Rex came in at 09:59, and so stayed longer, Bo is `not exposed`.
- **Should a pen's name with no letter or digit, or one such as `n/a`, be an unknown place?** Bo spends two days in `??`, `-`, `n/a` or `TBD`, and is `not exposed` with no flag, where `?` gives a HOLD. A ditto mark that a spreadsheet has saved (`""""`) is a pen too. So Bo, entered under Rex with a ditto for `Pen 1`, is `not exposed`.
- **Should a report for a later day use up WHAT MOVED?** After adding a positive, look a week ahead with `--today 2027-01-13`, and then print the day's report. It says `No release date has moved since the report of 2027-01-13`, and has no `New:` line.
- **Should a positive test that's new, but long over, get a warning?** In January it's easy to write `2026-01-03` for `2027-01-03`. If Rex was already in the shelter then, he's `cleared` and his new pen mate is `not exposed`, with no warning.
- **Should the history be as private as the files?** It copies them whole, with any ignored column, such as adopters' phone numbers. From files that only their owner can read, it's created readable by everyone.

### What else I tried
- 1,500 random logs of six dogs, with wrong and missing rows, half of their times left out, late results, vaccinations and titers. Each was replayed over 25 mornings with one history. WHAT MOVED had just the changes to the table, never called an old move added, and never fell back on a vague reason. Nothing panicked.
- On those damaged logs, housing a dog alone (7,958 times) gave the promised date, and made no other dog's later. Each advised titer (7,198), taken on its last day, ended the quarantine. Each printed chain ended at its dog's last exposure.
- Line numbers after blank lines and long notes, wrong options, `/dev/null` as the history, and seven forms of `TZ`. Ctrl-C or SIGTERM during a slow run stops it at once, and writes no history. README.md's example prints its two reports exactly.
- A disease file that's cut short inside its last number is accepted, but TIMINGS and WHAT MOVED show it.
- None of these took minutes: ten years of 54,750 dogs (1 second), a year with a shared intake pen (1), 100 dogs in one barn that all test positive within a month (12), and an isolation ward that takes two positive dogs a day for a year (11, or 22 for a later report, at under 1 GB).
