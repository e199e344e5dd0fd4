# Reviews

## 2027-01-06, at 0325fe3
One small bug, in reading a title. The planner gave no wrong answer, and nothing panicked.

### Bug: an open bracket in a title lets shorthand be dropped without warning
    extra Any: fl, ob, cl, bn, hn, tpt, tbn, tuba
    work Firebird (1919: 2.2.2.2: 4.2.3.1

- **Right answer:** a mistake on line 2, and exit 2. README.md says that a title can't have "four counts with dots between them", and lists `2.2.2.2: 4.3.3.1` as rejected (rule 6 in NOTES.md). With `(1919)`, the line is rejected. The work that was meant needs 18 extras.
- **What it did:** it exits with 0 and `Hire 10 extras`, for a work called "Firebird (1919: 2.2.2.2". The brass counts are read as woodwind, so there are 4 flutes and no brass. An open `[` does the same.
- It takes two slips on one line. Counts in closed brackets are accepted too, as in `work Suite (mvts 1.2.3.4): 1.0.0.0`, which an owner may well want, but README.md doesn't allow.

### For the owner to decide
Each of these follows README.md or NOTES.md, and exits with 0 and no warning.
- **A joined file can lose a work.** If the roster ends in `# end of roster` with no line break, and the concert has no byte-order mark, `cat roster.txt concert.txt` makes the first work part of that comment. Nobody is hired for it. Naming both files to the command is safe.
- **A colon after mistyped woodwind makes it title.** `work A: 2222: 4.2.3.1` and `work A: 2.2.2: 4.2.3.1` each hire 10 woodwind players and no brass.
- **A dropped work's walk, rest or seat can join the work before.** That happens if its line is deleted, or commented out with a word in front, as in `# CUT work B: 0`. In my trial one horn player was given two parts, by a walk that was written for the dropped work.
- **`sits piccolo` can cost a hire.** With `musician Ben: fl, picc; sits picc`, Ben sits out `1[1=picc].0.0.0` and an extra is hired, since that part is in `flute`. So does `vn; sits viola` in a work for violins.
- **One person under two spellings is two players.** `O'Neil` and `O’Neil`, `Zoë` and `Zoe`, or `Işık` and `IŞIK` are given two chairs in one work.
- **The first in line doesn't lead if that costs a hire.** This is the open question in NOTES.md, and the program does as it says there.

### What was tried
- 130,000 random small concerts, with every mark, walks, limits, `sits`, `away`, `rest` and `seat`, against a new model that tries every set of hires and every seating. They agreed on the minimum, on which works are refused, on who leads and on the choices among equal plans.
- 3,000 concerts for a full orchestra, with up to 12 works, offstage bands and seats. The median took 0.1 s and the slowest 11 s. Seasons of 60 works, operas with up to nine stage bands, and 999 players in every section each took under 2 s.
- Five plans fed back as `seat` lines, up to 614 of them, gave the same number of hires.
- 6,000 copies of the example with characters changed, and about 80 odd titles, names, counts and limits by hand.
- Empty input, a folder, a missing file, a link, the same file twice, the report as input and a full disk. A file that's cut off just after a group is read as a smaller work, which nothing could tell from a real one.
- README.md's contrived slow inputs weren't timed again.
