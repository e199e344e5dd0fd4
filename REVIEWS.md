# Reviews

## 2027-01-06, at 0325fe3
One small bug, in reading a title. The planner gave no wrong answer, and nothing panicked.

### Bug: an open bracket in a title lets shorthand be dropped without warning
    extra Any: fl, ob, cl, bn, hn, tpt, tbn, tuba
    work Firebird (1919: 2.2.2.2: 4.2.3.1

- **Right answer:** a mistake on line 2, and exit 2. README.md says that a title can't have "four counts with dots between them", and lists `2.2.2.2: 4.3.3.1` as rejected (rule 6 in NOTES.md). With `(1919)`, the line is rejected. The work that was meant needs 18 extras.
- **What it did:** it exits with 0 and `Hire 10 extras`, for a work called "Firebird (1919: 2.2.2.2". The brass counts are read as woodwind, so there are 4 flutes and no brass. An open `[` does the same.
- It takes two slips on one line. Counts in closed brackets are accepted too, as in `work Suite (mvts 1.2.3.4): 1.0.0.0`, which an owner may well want, but README.md doesn't allow.

### For the owner to decide
Each of these follows README.md or NOTES.md, and exits with 0 and no warning.
- **A joined file can lose a work.** If the roster ends in `# end of roster` with no line break, and the concert has no byte-order mark, `cat roster.txt concert.txt` makes the first work part of that comment. Nobody is hired for it. Naming both files to the command is safe.
- **A colon after mistyped woodwind makes it title.** `work A: 2222: 4.2.3.1` and `work A: 2.2.2: 4.2.3.1` each hire 10 woodwind players and no brass.
- **A dropped work's walk, rest or seat can join the work before.** That happens if its line is deleted, or commented out with a word in front, as in `# CUT work B: 0`. In my trial one horn player was given two parts, by a walk that was written for the dropped work.
- **`sits piccolo` can cost a hire.** With `musician Ben: fl, picc; sits picc`, Ben sits out `1[1=picc].0.0.0` and an extra is hired, since that part is in `flute`. So does `vn; sits viola` in a work for violins.
- **One person under two spellings is two players.** `O'Neil` and `O’Neil`, `Zoë` and `Zoe`, or `Işık` and `IŞIK` are given two chairs in one work.
- **The first in line doesn't lead if that costs a hire.** This is the open question in NOTES.md, and the program does as it says there.

### What was tried
- 130,000 random small concerts, with every mark, walks, limits, `sits`, `away`, `rest` and `seat`, against a new model that tries every set of hires and every seating. They agreed on the minimum, on which works are refused, on who leads and on the choices among equal plans.
- 3,000 concerts for a full orchestra, with up to 12 works, offstage bands and seats. The median took 0.1 s and the slowest 11 s. Seasons of 60 works, operas with up to nine stage bands, and 999 players in every section each took under 2 s.
- Five plans fed back as `seat` lines, up to 614 of them, gave the same number of hires.
- 6,000 copies of the example with characters changed, and about 80 odd titles, names, counts and limits by hand.
- Empty input, a folder, a missing file, a link, the same file twice, the report as input and a full disk. A file that's cut off just after a group is read as a smaller work, which nothing could tell from a real one.
- README.md's contrived slow inputs weren't timed again.

## 2027-01-06, second review, at 7d4b52d
Two bugs: a small work that takes minutes, and ordinary titles that are rejected. No plan was wrong, and nothing panicked. The code is the same as in the review above, so its bug is still open.

### Bug: an offstage quartet with ten cues takes five minutes and 1 GB
One work has ten cues for two trumpets, a cornet and a flugelhorn, with time to walk between any two cues. This Python prints the input, which is 15 lines:

    print("musician Max: tpt, crt, flugelhorn; leads tpt")
    print("musician Nina: tpt, crt")
    print("musician Omar: tpt, crt, flugelhorn")
    print("extra Trumpet: tpt")
    print("extra Cornet: tpt, crt")
    cues = range(1, 41, 4)
    marks = ", ".join(f"{n}p off, {n+1} off, {n+2}=crt off, {n+3}=flugelhorn off" for n in cues)
    print(f"work Opera: 0 - 0.40[{marks}].0.0")
    for n in cues[1:]: print(f"walk trumpet {n}-{n+3} with trumpet 1-{n-1}")

- **Right answer:** `Hire 1 extra`, in seconds. Each cue needs four players, there are three regulars, and the same four can play every cue.
- **What it did:** it gave that answer after 321 s and 1 GB, printing nothing meanwhile. Nine cues took 66 s, and eight took 5 s. Twelve cues for a trio, without the flugelhorn, took 66 s.
- So many cues are rare, and README.md warns that contrived inputs are slow. I count this one because a manager could write it for an opera or a play, and could solve it at a glance.
- With the three regulars seated in every cue, it takes 0.04 s. Sixteen cues for three plain trumpets take under 0.1 s.

### Bug: a title with a movement's number or a date is rejected as shorthand
    work Beethoven: Symphony No. 5, Op. 67. 1. Allegro: 0

- **Right answer:** a plan, and exit 0. README.md rules out only titles with "four counts with dots between them, or a `0` by itself just after a colon". This has two numbers in a row, and no `0`.
- **What it did:** it exits with 2 and `this title seems to have shorthand in it: only what follows the last colon is counted`. The message doesn't say what to change. Nothing is lost, and a reworded title is accepted.
- These titles are rejected in the same way: `Sinfonie Nr. 5. 1. Satz`, `Symphony No. 9 (Choral). 4. Finale`, `Slavonic Dance No.8,Op.46,B.83` and `Gala 31.12.2026. Overture`.
- So are these, whose `0` isn't by itself: `Fanfare (duration: 0:45)`, `Bruckner: 0th Symphony` and `Cage: 0’00”`. `Cage: 0'00`, with a straight apostrophe, is accepted.

### For the owner to decide
Each of these exits with 2 and names the line, so none gives a wrong plan.
- **An instrument's name can't have a combining mark.** `instrument güiro` is rejected if the `ü` is stored as `u` and an accent, though it looks the same. So is `instrument सितार`. The message is `expected the end of the line`.
- **A non-breaking space before pasted shorthand gives `expected a number`,** on a line that looks right. One after `away` is accepted.
- **A remark can pass for a commented-out work.** `# Work note: Ana asked for this` makes the seat below it a mistake, as README.md's rule says.

### What was tried
- 30,000 random brass concerts too large for brute force, with up to 32 chairs in a work and 24 regulars, and with walks across sections, limits, `sits`, `away`, `rest` and `seat`. Shuffling the kinds, reversing the works and repeating one never changed the number of hires, or whether the concert was refused.
- The 18,385 plans among them were read back from the report. All kept the rules and the roster's order, and had the fewest walks and extras, by a separate matching. Seating anyone who was passed over for a principal chair cost a hire or was refused, and no hire could be swapped for a plainer kind. Those last two checks run the program again, so they show only that it agrees with itself.
- 3,000 concerts whose extras are named freelancers with `up to 1`: up to 320 for a full orchestra, or 100 woodwind players, many of them doublers, for 25 works. The slowest took 1.8 s.
- Works with 4 to 16 offstage cues, about 20 more titles, and about 20 odd counts, limits and instrument names.
- A pipe as a named file, `-`, an empty path, a file name that isn't UTF-8, UTF-16 text and a closed standard output. Each worked or gave an error.
