// What the personnel manager tells us, and the plan that we give back.

// Instruments and sections go by their full names, such as "bass-clarinet" and "second-violin".
pub data Skills { plays: List<Text>, leads: List<Text> = [] }

pub data Musician {
  name: Text,
  skills: Skills,
  sits: List<Text>? = none,  // Their only sections, unless they may sit anywhere.
  is_away: Bool = false,
}

// A kind of freelancer. Any number are available if there's no limit.
pub data ExtraKind { name: Text, skills: Skills, limit: Size? = none }

pub data Part {
  section: Text,
  chair: Int,  // Counted from 1 in each section.
  instruments: List<Text>,
  is_principal: Bool = false,
  is_offstage: Bool = false,
  seated: Size? = none,  // The position of the regular who has to play it.
}

pub fn Part.name(self) -> Text { "{@section} {@chair}" }

pub data Work {
  title: Text,
  parts: List<Part>,
  // The pairs of parts, by position and in either order, that there's time to walk between.
  walks: Set<(Int, Int)> = Set(),
  resting: Set<Int> = Set(),  // Positions among the concert's regulars.
}

pub data Concert { regulars: List<Musician>, kinds: List<ExtraKind>, works: List<Work> }

// Someone who might be given a part, by position among the concert's regulars or its kinds.
pub type Candidate = regular(Size) | kind(Size)

// A position among the concert's regulars, or among the plan's hires.
pub type Player = regular(Size) | extra(Size)

pub data Plan {
  hires: List<Size>,                // For each extra, the position of their kind.
  assignments: List<List<Player>>,  // For each work, who plays each part, seated or not.
}
