// Reads the manager's files, a line at a time, into a Concert.
import scan { Scanner }
import unicode
import ./concert { Concert, ExtraKind, Musician, Skills, Work }
import ./instruments { Catalog }
import ./lines { Line }
import ./scanning { digits, eat_marker, read_list, read_word, token_start }
import ./seats { Seat }
import ./shorthand
import ./titles

// A file goes by its position among those that were given.
pub data Mistake { file: Size, line: Int, column: Int, message: Text }

type Place { file: Size, line: Int }

pub type Reader {
  pub readonly concert: Concert = Concert { regulars: [], kinds: [], works: [] },
  catalog: Catalog = Catalog.new(),
  // By the key of their name, each regular's position, or none if their line has a mistake.
  listed_regulars: Map<Text, Size?> = Map(),
  listed_kinds: Set<Text> = Set(),  // The keys of their names.
  // Where each seat was first given. They're checked once all the files are read.
  seat_places: Map<Seat, Place> = Map(),
  work_above: WorkAbove = :not_begun,
}

// The latest work in the file that's being read, to which a walk, a rest or a seat belongs.
type WorkAbove =
  | not_begun
  | rejected
  | accepted(position: Size)
  // No walk, rest or seat may follow. `earlier` is the latest real work.
  | commented_out(line: Int, earlier: WorkAbove)

fn WorkAbove.latest_real(self) -> WorkAbove {
  if self is :commented_out(_, earlier) { earlier } else { self }
}

pub fn Reader.new() -> Reader { Reader {} }

// Adds a file's contents to the concert, and returns the first mistake of each line that has one.
// After the last file, `seat_mistakes` has the rest.
pub fn Reader.read(edit self, text: Str, file: Size = 0) -> List<Mistake> {
  var mistakes = List<Mistake>()
  @work_above = :not_begun
  for at, written in text.lines() {
    @read_line(Line.new(written), Place { file, line: at + 1 }) catch e {
      mistakes.push(Mistake { file, line: at + 1, column: e.column, message: e.message })
    }
  }

  mistakes
}

// The seats that can't be kept, given all that has been read.
pub fn Reader.seat_mistakes(self) -> List<Mistake> {
  seats.problems_in(@concert, @seat_places.keys()).map(((seat, message)) => {
    Place { file, line } = @seat_places[seat]
    Mistake { file, line, column: 1, message }
  })
}

fn Reader.read_line(edit self, line: Line, place: Place) {
  var input = scan.new(line.text)
  start = token_start(edit input)
  keyword = read_word(edit input)

  // Even a line with a mistake counts as a commented-out work, or as the real one that ends it.
  if line.content is :commented_work {
    @work_above = :commented_out(place.line, @work_above.latest_real())
  } else if keyword == "work" {
    @work_above = @work_above.latest_real()
  }

  if line.mistake is some(mistake) { fail mistake }
  if line.content is not :statement { return }
  match keyword {
    "instrument" => @catalog.declare(edit input)
    "musician" => @read_musician(edit input)
    "extra" => @read_extra(edit input)
    "work" => @read_work(edit input)
    "walk" => @read_walk(edit input)
    "away" => @read_away(edit input)
    "rest" => @read_rest(edit input)
    "seat" => @read_seat(edit input, place)
    else => fail input.error_at(
      start,
      "expected musician, extra, work, walk or instrument, or else away, rest or seat",
    )
  }

  expect_line_end(edit input)
}

fn expect_line_end(edit input: Scanner) {
  if input.skip_to_token() is not none { fail input.error("expected the end of the line") }
}

// Only a title may have colons of its own.
type NameEnd = first_colon | last_colon

fn read_name(edit input: Scanner, end: NameEnd) -> Text {
  start = token_start(edit input)
  halves = if end is :first_colon { input.rest.cut(':') } else { input.rest.cut_last(':') }
  (written, some(_)) = halves else fail input.error("expected a name and a colon")
  name = unicode.words(written).join(" ")
  if key_of(name).is_empty() {
    fail input.error_at(start, "expected a name before the colon")
  }

  if name.char_list().any(c => c.is_unsafe_to_print()) {
    fail input.error_at(start, "a name can't have a control character in it")
  }

  input.expect_token("{written}:")
  name
}

// Names are the same if they differ only in case, in spacing, in the shape of their apostrophes or
// in characters that can't be seen.
fn key_of(name: Str) -> Text {
  visible = unicode.split_where(name, unicode.is_default_ignorable).join("")
  unicode.name_key(unicode.words(visible).join(" ")).replace("‘", "'").replace("’", "'")
}

fn already_listed(input: Scanner, at: Size, keyword: Str, name: Str) -> scan.ParseError {
  input.error_at(at, "{keyword} \"{name}\" is already listed")
}

fn Reader.read_musician(edit self, edit input: Scanner) {
  start = token_start(edit input)
  name = read_name(edit input, :first_colon)
  key = key_of(name)
  if @listed_regulars.has(key) { fail already_listed(input, start, "musician", name) }
  @listed_regulars[key] = none

  skills = read_skills(edit input, @catalog)
  sits: List<Text>? = if input.eat_token(";") {
    read_sits(edit input, skills, @catalog)
  } else {
    none
  }

  expect_line_end(edit input)
  @listed_regulars[key] = @concert.regulars.size
  @concert.regulars.push(Musician { name, skills, sits })
}

// Reads the rest of the line as a regular's name, and returns their position. Returns none if their
// own line has a mistake, which has been reported.
fn Reader.read_regular(self, edit input: Scanner) -> Size? {
  start = token_start(edit input)
  name = unicode.words(input.eat_until('\n')).join(" ")
  key = key_of(name)
  if key.is_empty() { fail input.error_at(start, "expected a musician's name") }
  if @listed_regulars.get(key) is some(position) { return position }
  fail input.error_at(start, "no musician \"{name}\" is listed before this line")
}

fn Reader.read_away(edit self, edit input: Scanner) {
  regular = @read_regular(edit input) else return
  @concert.regulars[regular].is_away = true
}

fn Reader.read_extra(edit self, edit input: Scanner) {
  start = token_start(edit input)
  name = read_name(edit input, :first_colon)
  if not @listed_kinds.add(key_of(name)) { fail already_listed(input, start, "extra", name) }

  skills = read_skills(edit input, @catalog)
  limit: Size? = if input.eat_token(";") { read_limit(edit input) } else { none }
  @concert.kinds.push(ExtraKind { name, skills, limit })
}

// Reads text such as "flute, piccolo; leads flute".
fn read_skills(edit input: Scanner, catalog: Catalog) -> Skills {
  var skills = Skills { plays: [] }
  read_list(edit input, (edit item) => skills.plays.push_unique(catalog.read_instrument(edit item)))

  var ahead = copy input
  if not (ahead.eat_token(";") and eat_marker(edit ahead, "leads")) { return skills }
  input = ahead
  read_list(edit input, (edit item) => {
    start = token_start(edit item)
    section = catalog.read_section(edit item)
    instrument = instruments.instrument_of(section)
    if not skills.plays.has(instrument) {
      fail item.error_at(start, "someone who leads {section} has to play {instrument}")
    }

    skills.leads.push_unique(section)
  })

  skills
}

// Reads text such as "sits flute, oboe".
fn read_sits(edit input: Scanner, skills: Skills, catalog: Catalog) -> List<Text> {
  if not eat_marker(edit input, "sits") {
    fail input.error(
      "expected \"leads\" and the sections, just once, or else \"sits\" and the sections"
    )
  }

  start = token_start(edit input)
  var sections = List<Text>()
  read_list(edit input, (edit item) => sections.push_unique(catalog.read_section(edit item)))
  if input.skip_to_token() == ';' {
    fail input.error("\"sits\" comes last on the line, just once")
  }

  if skills.leads.first_where(led => not sections.has(led)) is some(section) {
    fail input.error_at(start, "someone who leads {section} has to sit in {section}")
  }

  sections
}

fn read_limit(edit input: Scanner) -> Size {
  start = token_start(edit input)
  if not (eat_marker(edit input, "up") and eat_marker(edit input, "to")) {
    fail input.error_at(
      start,
      "expected \"leads\" and the sections, or else \"up to\" and a number",
    )
  }

  number_start = token_start(edit input)
  if input.eat_word(digits).to_int() is some(number) and Size.of(number) is some(limit) {
    return limit
  }

  fail input.error_at(number_start, "expected the number that are available")
}

fn Reader.read_work(edit self, edit input: Scanner) {
  @work_above = :rejected
  start = token_start(edit input)
  title = read_name(edit input, :last_colon)
  if titles.has_shorthand(title, input.rest) {
    fail input.error_at(
      start,
      "this title seems to have shorthand in it: only what follows the last colon is counted",
    )
  }

  parts = shorthand.read_parts(edit input, @catalog)
  @work_above = :accepted(@concert.works.size)
  @concert.works.push(Work { title, parts })
}

// The position of the work that this line belongs to. If that work's own mistake has been reported,
// there's nothing to check the line against, so this skips it and returns none.
fn Reader.work_for(self, edit input: Scanner, keyword: Str) -> Size? {
  match @work_above {
    :not_begun => fail input.error_at(0, "a {keyword} has to come after its work")
    :rejected => {
      _ = input.eat_until('\n')
      none
    }
    :accepted(position) => position
    :commented_out(line, _) => {
      advice = "comment this {keyword} out too, or move it up to its own work"
      fail input.error_at(0, "the work on line {line} is commented out: {advice}")
    }
  }
}

fn Reader.read_rest(edit self, edit input: Scanner) {
  work = @work_for(edit input, "rest") else return
  regular = @read_regular(edit input) else return
  @concert.works[work].resting.add(regular)
}

// Reads text such as "horn 3: Kit Moss".
fn Reader.read_seat(edit self, edit input: Scanner, place: Place) {
  work = @work_for(edit input, "seat") else return
  start = token_start(edit input)
  [part] = read_part_positions(edit input, @concert.works[work], @catalog)
    else fail input.error_at(start, "a seat is for one part, and not a range")
  if not input.eat_token(":") { fail input.error("expected a colon and a musician's name") }
  regular = @read_regular(edit input) else return
  @concert.works[work].parts[part].seated = regular
  _ = @seat_places.get_or_insert(Seat { work, part, regular }, place)
}

// Reads text such as "horn 5-6 with horn 3-4", which pairs each part on the left with each on the
// right.
fn Reader.read_walk(edit self, edit input: Scanner) {
  work_at = @work_for(edit input, "walk") else return
  edit work = @concert.works[work_at]
  start = token_start(edit input)
  left = read_part_positions(edit input, work, @catalog)
  if not eat_marker(edit input, "with") { fail input.error("expected \"with\"") }
  right = read_part_positions(edit input, work, @catalog)
  for a in left {
    for b in right {
      if a == b {
        fail input.error_at(start, "{work.parts[a].name()} is on both sides")
      }

      if not work.parts[a].is_offstage and not work.parts[b].is_offstage {
        fail input.error_at(
          start,
          "neither {work.parts[a].name()} nor {work.parts[b].name()} is offstage",
        )
      }

      work.walks.add((a, b))
    }
  }
}

fn read_part_positions(edit input: Scanner, work: Work, catalog: Catalog) -> List<Int> {
  start = token_start(edit input)
  section = catalog.read_section(edit input)
  first = work.parts.find_where(part => part.section == section)
    else fail input.error_at(start, "this work has no {section} section")
  count = work.parts.count(part => part.section == section)

  // The shorthand lists each section's chairs together and in order.
  shorthand.read_chairs(edit input, section, count).map(chair => first + chair - 1)
}
