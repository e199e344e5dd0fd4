// A concert as the tests draw it. They hold the program to these records, and not to what its
// reader made of their text, so the records share nothing with it.

pub data Person {
  name: Text,
  plays: List<Text>,
  leads: List<Text>,
  sits: List<Text>? = none,
  is_away: Bool = false,
}

pub data Kind { person: Person, limit: Int? }
pub data Marks { instruments: List<Text>, is_principal: Bool, is_offstage: Bool }
pub data Chair { section: Text, number: Int, marks: Marks, seated: Text? = none }

// Each side has the positions of some neighboring chairs of one section.
pub data Walk { left: List<Int>, right: List<Int> }

pub data Piece { chairs: List<Chair>, walks: List<Walk>, resting: List<Text> = [] }

pub data DrawnConcert {
  regulars: List<Person>,
  kinds: List<Kind>,
  pieces: List<Piece>,
  // The planner wouldn't factor a work that's small enough for the slow model, unless it's made to.
  // The operas in cues.tests are left to be factored as they would be for a user.
  forces_factoring: Bool = false,
}

pub fn Chair.name(self) -> Text { "{@section} {@number}" }
