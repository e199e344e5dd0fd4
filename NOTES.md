# Notes

## Open questions
- **Must exactly one of a walking player's two parts be offstage?** We take "one is offstage" to mean at least one, so the manager may also allow a walk between two offstage parts.
- **May someone cover three parts?** We allow it only if the manager has allowed the walk between every two of them.
- **Is a musician approved to lead in general, or to lead one section?** We take it to be one section, so the leader of the second violins isn't thereby a concertmaster.
- **Is a first chair a principal chair if nothing marks it?** No. The spec says that annotations mark them.
- **How many extras of a kind are available?** Any number, unless the manager gives a limit.

## Rules that must always hold
1. Every part goes to someone who plays all of its instruments.
2. A principal chair goes only to someone who is approved to lead that section.
3. Nobody covers two parts in one work, unless one is offstage and I said there's time to walk between those two.
4. I'm never told to hire more extras than the whole concert needs, or told that it can't be staffed when it can.
5. I'm never told to hire more extras of a kind than are available.
6. Shorthand that could mean two things is rejected, and never guessed at.
