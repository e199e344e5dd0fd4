# Roster builder

This is a terminal tool for an orchestra's personnel manager, who has to book freelancers before each concert. You give it your regular musicians, the kinds of extras that you can hire, and the instrumentation of each work. It prints the fewest extras that the whole concert needs, and who plays each part.

## Running it
Build the program, and then give it a file that describes the concert:

    stet build -o tmp/roster
    tmp/roster examples/small.txt

That file has two regulars, two kinds of extras and two works:

    musician Ana Ruiz: flute; leads flute
    musician Max Oduya: trumpet
    extra Flute: flute
    extra Doubler: flute, piccolo; up to 2

    work Overture: 2p[2/picc].0.0.0 - 0.2[2 off].0.0
    walk trumpet 2 with trumpet 1
    work Nocturne: 3p.0.0.0

The Overture is for two flutes and two trumpets. The first flute is a principal chair, and the second doubles on piccolo. The second trumpet is offstage, and the `walk` line says that one player has time to cover both trumpet parts. The Nocturne is for three flutes. The program prints this plan:

    Hire 2 extras:
      Extra 1  Flute    work 2
      Extra 2  Doubler  works 1, 2

    Work 1: Overture
      flute 1    Ana Ruiz           principal
      flute 2    Extra 2 (Doubler)  flute/piccolo
      trumpet 1  Max Oduya          also trumpet 2
      trumpet 2  Max Oduya          offstage, also trumpet 1

    Work 2: Nocturne
      flute 1  Ana Ruiz           principal
      flute 2  Extra 1 (Flute)
      flute 3  Extra 2 (Doubler)

You can name several files, and they're read in order, so one roster file can serve every concert. With no files, the program reads standard input. This plans a concert for a whole orchestra:

    tmp/roster examples/orchestra.txt examples/concert.txt

| Exit code | Meaning |
|-|-|
| 0 | It printed a plan. |
| 1 | The concert can't be staffed, and the message names the parts. |
| 2 | The input has mistakes, and the message gives the file, line and column of each. |
| 3 | The output couldn't be written. |
| 141 | The output's pipe was closed, as by `head`, so it stopped quietly. |

## The input
Each line says one thing, and begins with a word that says what. Blank lines and lines that begin with `#` are skipped. Most concerts need only the lines in this table.

| Line | Meaning |
|-|-|
| `musician NAME: INSTRUMENTS` | This lists a regular and all that they play, with commas between the instruments. |
| `extra NAME: INSTRUMENTS` | This lists a kind of extra. Any number can be hired, unless the line ends with a limit such as `; up to 2`. |
| `; leads SECTIONS` | After the instruments on either of those lines, this approves the player for the principal chairs of those sections. |
| `work TITLE: SHORTHAND` | This adds a work, with its instrumentation in [the shorthand](#the-shorthand). |
| `walk horn 5-6 with horn 3-4` | In the work above, there's time to walk between any part on the left and any on the right. At least one of each pair must be offstage. Someone covers three parts only if there's a walk between every two. |

Nothing is implied. Someone who plays flute isn't assumed to play piccolo, or to lead. A section is named after its instrument, apart from `first-violin` and `second-violin`, so leading the seconds doesn't approve anyone to lead the firsts.

The remaining lines say who is available and who plays where, or add an instrument.

| Line | Meaning |
|-|-|
| `away NAME` | This takes a regular out of the whole concert, wherever the line stands. |
| `rest NAME` | This takes a regular out of the work above, and no other. |
| `seat horn 3: NAME` | This gives a regular that one part in the work above, even if that costs a hire. It overrides `sits` for that part alone. They may still walk to other parts. |
| `; sits SECTIONS` | Last on a musician's line, this keeps them to those sections, which have to include any that they lead. A part's section is the one in its name, so flute 3 on piccolo is in `flute`, and they needn't play its usual instrument. Without `sits`, they may sit anywhere. |
| `instrument NAME` | This adds an instrument that isn't listed below, for the lines that follow. Its name is letters, with hyphens for spaces. It can't have a combining mark, such as an accent that's stored separately from its letter. |

Walks, rests and seats need a work above them in their own file. In `away`, `rest` and `seat`, the name has to be that of a musician who is listed earlier, in any file. Repeating one of those three lines is harmless.

## The shorthand
Publishers write instrumentation in different ways, so the program accepts just one version. A work for full orchestra looks like this:

    3p[3/picc].2p.2p.2p - 6p[5-6 off].3p.3p[3=btbn].1 - 1p timp, 3 perc[3/cel], 1 harp - 14p.12p.10p.8p.6p

There are four groups, always in this order, with a dash (`-`, `–` or `—`) between them.

| Group | Counts |
|-|-|
| Woodwind | flute`.`oboe`.`clarinet`.`bassoon |
| Brass | horn`.`trumpet`.`trombone`.`tuba |
| Others | A list such as `1 timp, 3 perc`. Each instrument appears once, and isn't one that another group counts, or that `=` gives to a chair of another section. It may be a doubling there. |
| Strings | first-violin`.`second-violin`.`viola`.`cello`.`double-bass |

Write `0` for a group with no players. Groups at the end may be left out, so `3.2.2.2` is a whole work, for woodwind alone. The others may also be left out before the strings, as in `0 - 0 - 8.6.4.4.2`.

**A count is the section's total number of parts,** from 0 to 999, including the offstage ones. It never counts desks or drums, and annotations never add to it.

Annotations go in brackets after the count, or among the others after the instrument, with commas between them. Each begins with a chair such as `3` or a range such as `3-4`, and a chair has at most one. Its marks come in this order, as in `3p=picc/fl off`:

| Mark | Example | Meaning |
|-|-|-|
| `p` | `4[1p, 3p]` | A principal chair, for someone who is approved to lead this section. `4p` is short for `4[1p]`. No chair is principal unless it's marked. |
| `=INSTRUMENT` | `3[3=picc]` | Flute 3 plays piccolo, and not flute. |
| `/INSTRUMENT` | `3[3/picc/afl]` | A doubling: flute 3 plays piccolo and alto flute as well as flute. |
| `off` | `6[5-6 off]` | Horns 5 and 6 are offstage. |

Anything else is rejected. That includes these forms, which publishers use in different ways:

| Rejected | Why | Write |
|-|-|-|
| `3222` | One count or four? | `3.2.2.2` |
| `*3`, `+3`, `2+1`, `3(picc)`, `3[picc]` | Which chair, and is it a doubling or another player? | `3[3/picc]` or `3[3=picc]` |
| `3[1.2.picc]` | Another version's list of chairs | `3[3=picc]` |
| `2.2.2.2: 4.3.3.1`, `2.2.2.2 - brass: 4.3.3.1` | Where does the title end? | `2.2.2.2 - 4.3.3.1` |
| `perc`, `str` | How many players? | `3 perc`, `8.6.4.4.2` |
| `2 horn` among the others | Are they in the brass count too? | `6[5-6 off]` in the brass |
| `2[2=picc].0.0.0 - 0 - 1 picc` | One piccolo player or two? | `2[2=picc].0.0.0` or `3[2-3=picc].0.0.0` |
| `bass`, `bs`, `cb`, `cor`, `tr`, `tb`, `tp`, `vl`, `alto`, `sax`, `kbd` | Which instrument? | A name from the list below |

These are the instruments and their abbreviations, which may be in upper or lower case:

flute (fl), piccolo (picc), alto-flute (afl), bass-flute (bfl), oboe (ob), english-horn (eh), oboe-damore, bass-oboe, heckelphone, clarinet (cl), e-flat-clarinet (ebcl), bass-clarinet (bcl), contrabass-clarinet, basset-horn, bassoon (bn), contrabassoon (cbn), soprano-sax (ssax), alto-sax (asax), tenor-sax (tsax), baritone-sax (barsax), horn (hn), wagner-tuba (wtuba), trumpet (tpt), piccolo-trumpet, bass-trumpet, cornet (crt), flugelhorn, trombone (tbn), alto-trombone (atbn), bass-trombone (btbn), contrabass-trombone, tuba, euphonium (euph), cimbasso, timpani (timp), percussion (perc), drum-kit, harp (hp), piano (pno), celesta (cel), organ (org), harpsichord (hpd), guitar (gtr), mandolin, violin (vn), viola (va), cello (vc), double-bass (db).

## Who leads
**The roster's order decides who leads,** so list a principal before their associate. Each principal chair goes to the first in line for it, taking the chairs in the order that they're printed. Only those who may take the part are in line: they play its instruments, are approved to lead it, may sit in its section, and aren't away or resting. The line is:

1. Regulars with no seat and no earlier principal chair in that work, in the roster's order.
2. Regulars who have any of those, but may walk between each of them and this chair, in the roster's order.
3. Extras.

Who leads comes before hiring a plainer kind, saving a walk, keeping an extra out of a work, and the roster's order in the other chairs. **But it never costs another hire.** Someone is passed over if, with the leaders before them, the concert would need more extras or couldn't be staffed. So if Ana is listed before Ben, and only she plays piccolo, he leads `2p[2=picc]`, unless an extra who is needed anyway can be one who plays it. To have her lead whatever it costs, use a `seat` line.

A seated principal chair goes to the person who's named. A first chair with no `p` isn't a principal chair.

## Absences and seats in the report
A seated part has the remark `seated`. `Away: Ana Ruiz; Ben Cho` follows the hires, and `Resting: Ben Cho` ends a work's table, leaving out anyone who's away.

If the concert can't be staffed, the refusal lists its shortages. It calls someone qualified only if they may take one of the parts that it names. Each shortage ends with those who could be called back for one of them:

    Work 1: Overture
      Nobody is qualified for flute 1 (principal).
        Unavailable: Ana Ruiz (away); Ben Cho (resting)

The lists of those who are away, resting or unavailable have the roster's order and spelling, and an empty one isn't printed.

## Details of the input
### Names
On a `musician` or `extra` line, the name ends at the first colon. In `away`, `rest` and `seat`, it runs to the end of the line, and the report keeps the roster's spelling.

In the names of musicians and of kinds of extras, case, spacing and invisible characters don't matter, and `'`, `‘` and `’` are the same. Listing a name twice is a mistake. **Any other difference makes another name, so `Zoë` and `Zoe` are two people.**

### Titles
A work's title may have colons in it, but nothing that looks like shorthand: four counts with dots between them, or a `0` by itself just after a colon. So `Gala 31.12.26. 1. Teil` is rejected. Counts inside closed brackets, as in `Suite (mvts 1.2.3.4)`, stay part of the title. A `(` or `[` that's never closed hides nothing, though it's no mistake by itself.

Whatever comes before the last colon and passes that check is title, so `work A: 2222: 4.2.3.1` is a work called "A: 2222", for woodwind alone.

### Seats that can't be kept
A seat that can't be kept is a mistake, which is reported at its line, or at the later of two seats that clash. A walk, `rest` or `away` counts whether it comes before or after the seat. A seat can't be kept if:
- the work has no such part, or the player lacks one of its instruments or the approval to lead it
- the player is away, or rests in that work
- two people are seated in one part
- one person is seated in two parts with no walk between them

### Dropping a work
To drop a work, put `#` before its line and before each of its walks, rests and seats. **If a work's line is deleted outright, its walks, rests and seats join the work before,** so delete them too.

A comment is a *commented-out work* if, after its leading `#` signs and spaces, its first word is `work`, in any case, and there's a colon somewhere after that. So `# works well: 40 bars' rest` and `# work in progress` are ordinary comments. A walk, a rest or a seat is a mistake if a commented-out work is above it in its file with no real work between them, whatever it names. An old version of a work can be kept as a comment above the new one.

### How the files are saved
The files are UTF-8 text, whose lines end with LF or CR LF. A non-breaking space (U+00A0 or U+202F) is read as an ordinary one.

One byte-order mark at the very start of any line is ignored, so files that were saved on Windows can be joined, as by `cat roster.txt concert.txt`. Each has to end with a line break, or the next file's first line runs on from its last. If that last line is a comment, a byte-order mark gives the slip away, since a mark is a mistake once anything but `#` signs and spaces has come before it in the comment. **The line that ran on is still skipped if it has no mark, or if the comment is only `#` signs and spaces.**

## How long it takes
An ordinary concert, like those in examples/, takes milliseconds. The search never settles for an estimate, though, and the problem is NP-hard, so some inputs are slow. There's no time limit, and nothing is printed meanwhile.

The search proposes the fewest hires that meet all the requirements that it knows of. Each work that those hires can't staff adds a requirement, such as "at least two extras who play piccolo", until a proposal suits every work. If those hires don't let the first in line lead, it searches again for as many that do. Offstage cues are searched cue by cue, so one more adds to the time and doesn't multiply it.

Four things make it slower: size, restricted walks, seats by the hundred, and leaders who are wanted in other chairs. These times were measured. "The largest work" has 999 players in every section, and "the season" has 25 works and 80 kinds of extras, each playing four instruments at random.

| Cause | Concert | Time |
|-|-|-|
| Size | The largest work | 1 or 2 seconds |
| | The season | Up to 7 seconds |
| | The season with 200 works | Far longer |
| Walks | Sixteen cues for a band of up to seven, with time to walk between any two | Under a second |
| | The same, with no time between some of the cues | Up to 2 seconds for a quartet, and 7 for a septet of doublers |
| | The same for a band of six or seven, if only certain parts of each cue may walk to the next | Sometimes over a minute |
| | 30 offstage horns whose walks form six rings of five, with three kinds of extras who could play them | 20 seconds |
| Seats | Five works with 143 seats each | Under a second |
| | The largest work, with 650 seats and 1,287 hires | 40 seconds |
| | The largest work, with nearly all of its 12,987 parts seated | A minute, and 5 GB of memory |
| Leaders | 25 works and 80 kinds, where leaders are often wanted in other chairs | Up to 2 seconds more |
| | The largest work, with a regular to lead from every chair | Under 5 seconds more |

## What's proved and what's tested
**These rules are checked on every run.** A plan that broke one would stop the program before anything is printed. The check is proved to match them.
- Every part goes to a regular or a hired extra who plays all its instruments.
- A principal chair goes only to someone approved to lead that section.
- Nobody has two parts in a work, unless one is offstage and that walk is allowed.
- A seated part goes to the person who was named.
- Nobody plays while away or resting, or outside their sections except where they were seated.
- No kind of extra is hired beyond its limit.

**These are proved for every concert.** The claims are on `plan_concert` in src/planner.stet and `line_for` in src/leaders.stet.
- No plan that keeps those rules hires fewer extras than the one that's found.
- If a concert is refused as one that can't be staffed, no plan keeps them.
- The line for a principal chair has just the regulars that "Who leads" describes, in that order, given the parts that each already has. Keeping track of those parts, and giving the chair to the first in line who could have it, are only tested.

**The check and the proofs are about the concert as the program read it.** They can't see a line that was misread or skipped, or one person listed under two spellings. Reading the input and printing the report are only tested. So is that the program gives an answer at all, and doesn't search forever or stop on one of its own checks.

**The rest is only tested.** Thousands of random concerts, with up to nine chairs in a work, are run from the input's text to the printed report. They use every group and mark of the shorthand, and many have offstage cues, `sits`, `away`, `rest` and `seat`. They're compared with a model that tries every set of hires and every way to assign the parts, and far larger concerts, some with sixteen cues, are checked against their known minimum. The random concerts test:
- that the printed plan keeps the rules, and only a part with a `seat` line says `seated`
- who leads
- the choice among equally good plans: plainer kinds, the fewest walks, regulars before extras, and the order of the roster
- which parts and players a refusal names, and who is listed as away, resting or unavailable
- which seats are reported as mistakes

Other tests are about reading:
- Ambiguous shorthand is rejected. The reader is compared with a second one, written from this page, on shorthand with pieces added, changed or left out. A publisher could still mean something else by text that's accepted.
- A stray colon, two lines run together or an unusual line break isn't read as other players or parts. That's tested on lines that are otherwise right. With a second slip, such as a mistyped count, counts can pass for part of a title.
- Random titles are rejected just if they have four counts in a row, and a bracket that's left open doesn't hide those or a `0`.
- A name can't be listed twice by changing its spaces, its apostrophes or its invisible characters, and which apostrophe it has changes only its spelling.
- A walk, a rest or a seat below a commented-out work is rejected, and never given to another work.
- A byte-order mark at the start of a line changes nothing, and one after a comment's text is rejected.
- A non-breaking space in place of an ordinary one changes nothing.
- Other mistakes in the input are tested by examples.
