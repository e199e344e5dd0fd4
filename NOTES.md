# Notes

## Open questions
- **Must exactly one of a walking player's two parts be offstage?** We take "one is offstage" to mean at least one, so the manager may also allow a walk between two offstage parts.
- **May someone cover three parts?** We allow it only if the manager has allowed the walk between every two of them.
- **Is a musician approved to lead in general, or to lead one section?** We take it to be one section, so the leader of the second violins isn't thereby a concertmaster.
- **Is a first chair a principal chair if nothing marks it?** No. The spec says that annotations mark them.
- **Which mentions of an instrument could be counting a player twice?** We reject an instrument among the others if `=` gives it to a chair of another section. We accept it as a doubling there (`1 timp, 3 perc[3/timp]` is four players). We also accept `=` with an instrument that's counted by position (`2[2=ob].2.0.0` is four players), since those counts are of sections and not of instruments.
- **How many extras of a kind are available?** Any number, unless the manager gives a limit.
- **Should a title be allowed colons?** We allow them, and reject a title that looks like shorthand. But `work A: 2222: 4.2.3.1` can't be told from `work Tchaikovsky: 1812: 4.2.3.1`, so it's read as woodwind alone. Banning colons in titles, or quoting titles, would close that.
- **Should a long search say that it's still working, or give up?** It runs in silence until it has the true minimum.

## Rules that must always hold
1. Every part goes to someone who plays all of its instruments.
2. A principal chair goes only to someone who is approved to lead that section.
3. Nobody covers two parts in one work, unless one is offstage and I said there's time to walk between those two.
4. I'm never told to hire more extras than the whole concert needs, or told that it can't be staffed when it can.
5. I'm never told to hire more extras of a kind than are available.
6. Shorthand that could mean two things is rejected, and never guessed at.
7. A walk that's written below a commented-out work never saves a hire in some other work.
8. A byte-order mark at the start of a line never changes the answer.

## Other rules that a user would notice
- Among equally few hires, nobody is hired where a kind with only some of their skills could take their place and is available. Fees aren't considered.
- Once the hires are settled, each work is seated with as few walks as those players allow, and then with as few extras as possible. So an extra who is hired for another work may be used to save a walk.
- A regular doesn't sit out a work while an extra, or someone further down the roster, has a part that they could play. Chairs that are alike are filled in the order of the roster, with extras last, so first violins are filled before seconds.
- Seats are chosen for each work separately, and nothing limits how many works someone plays.
- Two musicians can't have the same name, whatever its case, its spacing or its invisible characters, and nor can two kinds of extras. Two works can.
- Someone who leads a section has to play its instrument, or the line is rejected as a likely slip.
- A walk has to be in the same file as its work. One that pairs two onstage parts, or a part with itself, is rejected.
- A walk below a commented-out work is reported with the line of the nearest one, and I'm told to comment the walk out too, or move it up to its own work.
- In a commented-out work, any kind of space or a byte-order mark may come between the `#` and `work`. That word ends where it would on a real line, so `# work2: 0` is one, and `# work-in-progress: ask Ana` isn't.
- Only one byte-order mark is ignored on a line, besides the one that begins the file. A second is a mistake, and so is one after the line's indentation.
- A concert with no works is rejected. A work with no parts, such as an unaccompanied chorus, is allowed.
- If there's any mistake in the input, no plan is printed. Each line's first mistake is reported.
- A concert that can't be staffed gets one shortage for each set of parts that compete for the same players, so mending it may reveal another.
