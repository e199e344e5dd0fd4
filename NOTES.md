# Notes

## Rules that must always hold
1. Every part goes to someone who plays all of its instruments.
2. A principal chair goes only to someone who is approved to lead that section.
3. Nobody covers two parts in one work, unless one is offstage and I said there's time to walk between those two.
4. Given my `sits`, `away`, `rest` and `seat` lines, I'm never told to hire more extras than the whole concert needs, even for the sake of who leads, or told that it can't be staffed when it can.
5. I'm never told to hire more extras of a kind than are available.
6. Shorthand that could mean two things is rejected, and never guessed at. In a title, an unclosed bracket never hides shorthand that I'd otherwise be warned of.
7. A walk, a rest or a seat that's written below a commented-out work never counts in some other work.
8. A byte-order mark at the start of a line never changes the answer. Whether a space is ordinary or non-breaking, and which of `'`, `‘` and `’` is in a name, never change who is hired or who plays what.
9. A seated part goes to the person I named, and no other part has the remark `seated`.
10. Nobody plays while away or resting, or outside their sections except where I seated them.
11. Nobody has a principal chair that someone ahead of them in line could have had, unless I seated them there. Someone could have had it if a plan that keeps the rules above gives it to them, and leaves the regulars in the principal chairs that are printed before it.

## Other rules that a user would notice
### Works and titles
- A concert with no works is rejected. A work with no parts, such as an unaccompanied chorus, is allowed, and two works can have the same title.
- `=` may name an instrument that's counted by position, so `0 - 0.0.2[2=tuba].1` is three players, of whom two play tuba.
- In a title, a count is a number of up to three digits, with any marks or letters attached, as in `*3` or `2+picc`. `2026`, `2nd` and `8,Op` aren't counts. The last of the four may be a `0` just after the title's colon, as in `work A: 2.2.2.:0`.
- A `0` in a title isn't by itself if it goes on as a number, a word or a time, as in `0. Sinfonie`, `0,5`, `0th`, `0’00”` or `0:45`. A time has two digits after its colon. One that's by itself after a colon is rejected even inside closed brackets.
- A bracket in a title is closed only by one of its own kind.

### Mistakes in the input
- If there's any mistake in the input, no plan is printed. Each line's first mistake is reported.
- Someone who leads a section has to play its instrument, or the line is rejected as a likely slip.
- An `away`, `rest` or `seat` line isn't blamed for naming a musician whose own line has a mistake.
- A walk that pairs a part with itself is rejected, and so is a seat that names a range of several chairs.
- A seat that can't be kept still counts against later seats that clash with it. If its line is repeated, only the first is reported.
- A walk, a rest or a seat below a commented-out work is reported with the line of the nearest one, and I'm told to comment it out too, or move it up to its own work.
- In a commented-out work, any kind of space or a byte-order mark may come between the `#` and `work`. That word ends where it would on a real line, so `# work2: 0` is one, and `# work-in-progress: ask Ana` isn't.
- Only one byte-order mark is ignored on a line, besides the one that begins the file. A second is a mistake, and so is one after the line's indentation. A comment may have one more after its `#` signs and spaces, but never two.

### Choosing among equally few hires
- Extras are all equal in the line for a principal chair, whatever their kind.
- Nobody is hired where a kind with only some of their skills is available and could take their place, with the same regulars leading. Fees aren't considered.
- Once the hires and the leaders are settled, each work has as few walks as those players allow, and then as few extras as possible. So an extra who is hired for another work may be used to save a walk.
- A regular doesn't sit out a work while an extra, or someone further down the roster, has a part that they could play. Once the leaders are settled, chairs that are alike are filled in the order of the roster, with extras last, so first violins are filled before seconds.
- Where `sits` keeps someone out of some chairs that are alike, who plays is settled first, by the roster, even if someone higher up has to move to the seconds to make room. Then each chair in turn gets the first of those players who can be spared for it. A seated chair is left out of that order, and so is a principal chair that a regular has.
- Who leads one work may decide which kinds are hired, and so who can lead a later one. Otherwise parts are assigned for each work separately, and nothing limits how many works someone plays.

### Refusals
- A concert that can't be staffed gets one shortage for each set of parts that compete for the same players, so mending it may reveal another.
- A shortage also names the seated parts of those whom it calls qualified, with the remark `seated`, since a seat may be what keeps them from the others.
- Someone who is both away and resting is listed as away.
