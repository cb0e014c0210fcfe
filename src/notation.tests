import ./helpers { day, days }

test "reads a model with its limits" {
  limits = Map<Text, Limit>.of_pairs([("low", 20_000), ("high", 15_000)])
  expect parse("\u{feff}# Limits\r\n\r\nmodel DISK  part\tlow=20000 high=15000 # rev. 4\r\n").models
    == [Model { line: 3, name: "DISK", kind: :part, limits }]
}

test "reads each kind of event" {
  events = parse("""
    2020-01-02 D#1 made as DISK
    2020-01-02 D2 acquired as DISK
    2020-01-02 D2 installed in E1
    2020-01-02 D2 removed from E1
    2020-01-02 D2 modified to DISK-B
    2020-01-02 E1 rated high
    2020-01-02T06:00:00Z E1 overhauled
    2020-01-02 D2 scrapped
    """).events

  expect events[0] == Event { line: 1, at: day(1), serial: "D#1", action: :made("DISK") }
  expect events[6] == Event { line: 7, at: day(1) + 6h, serial: "E1", action: :overhauled }
  expect events[7] == Event { line: 8, at: day(1), serial: "D2", action: :scrapped }
  expect events[1..6].map(event => event.action)
    == [:acquired("DISK"), :installed("E1"), :removed("E1"), :modified("DISK-B"), :rated("high")]
}

test "reads logs of flights and of storage" {
  flights = Counts.of_pairs([("short", 90), ("rough", 4)])
  expect parse("2020-01-01..2020-01-09 N1 flew short=90 rough=4").logs
    == [Usage { line: 1, serial: "N1", period: days(0, 8), flights }]
  expect parse("2020-01-01..2020-01-02 E1 stored").logs
    == [Usage { line: 1, serial: "E1", period: days(0, 1), flights: Map() }]
}

test "reads an aircraft's totals" {
  totals = Counts.of_pairs([("short", 90), ("rough", 0)])
  expect parse("2020-01-02T06:00:00Z N1 had flown short=90 rough=0").readings
    == [Reading { line: 1, at: day(1) + 6h, serial: "N1", totals }]
}

test "reads declared ratings" {
  expect parse("rating paved # runways\nrating 27k\nrating paved").ratings
    == ["paved", "27k", "paved"]
  expect mistake_in(each("rating", "rating paved gravel")) == :unknown_record
}

fn mistake_in(text: Str) -> Mistake? {
  _ = parse(text) catch e { return e.mistake }
  none
}

test "a line that can't be read is refused, and never skipped" {
  expect parse("\nnonsense") fails Unreadable { line: 2, mistake: :unknown_record }
  expect mistake_in("2020-01-01 D1 made as DISK today") == :unknown_record
  expect mistake_in("2020-02-30 D1 overhauled") == :bad_moment
  expect mistake_in("2020-01-01 D\u{1b}[2J overhauled") == :unprintable
  expect mistake_in("2020-01-01..2020-01-09 N1 flew") == :unknown_record
  expect mistake_in("2020-01-01..2020-01-09 N1 stored low=5") == :unknown_record
  expect mistake_in("2020-01-01..2020-01-01 N1 stored") == :bad_period
  expect mistake_in("2020-01-01 N1 flew low=5") == :bad_period
  expect mistake_in("2020-01-01 N1 had flown") == :unknown_record
  expect mistake_in("2020-01-01..2020-01-09 N1 had flown low=5") == :bad_moment
  expect mistake_in("2020-01-01 N1 had flown low=-5") == :bad_count
  expect mistake_in("model DISK wheel low=1") == :bad_kind
  expect mistake_in("model DISK part low=0") == :bad_limit
  expect mistake_in("model DISK part low=1 low=2") == :repeated_rating

  count = each("low", "=5", "low=", "low=-1", "low=1.5", "low=20,000", "low=9223372036854775808")
  expect mistake_in("model DISK part {count}") == :bad_count
}

test "a comment doesn't swallow the record after a lone CR" {
  text = "2020-01-02 D2 acquired as DISK # used\r2020-01-02 D2 installed in E1"
  expect parse(text) fails Unreadable { line: 1, mistake: :bad_line_end }
}

// Everything that Unicode calls the end of a line.
table Ending          | chars: Str {
  lf                  | "\n"
  cr_lf               | "\r\n"
  cr                  | "\r"
  vertical_tab        | "\u{b}"
  form_feed           | "\u{c}"
  next_line           | "\u{85}"
  line_separator      | "\u{2028}"
  paragraph_separator | "\u{2029}"
}

data Line { has_record: Bool, has_comment: Bool, ending: Ending }
type Lines = List<Line> where it.size <= 4

test "however lines end, every record is read or else the text is refused" (lines: Lines) {
  var text = "", serials = List<Text>()
  for number, line in lines {
    if line.has_record {
      serials.push("D{number}")
      text.add("2020-01-02 D{number} overhauled")
    }

    if line.has_comment { text.add(" # a remark") }
    text.add(line.ending.chars)
  }

  records = parse(text) catch _ {
    expect lines.any(line => line.ending is not :lf | :cr_lf)
    return
  }

  expect records.events.map(event => event.serial) == serials
}

// Unicode's Default_Ignorable_Code_Point, and then its spaces beyond ASCII, written out by hand.
table cannot_be_seen(code: Int) -> Bool {
  0xad or 0x34f or 0x61c or 0x115f..=0x1160 or 0x17b4..=0x17b5 or 0x180b..=0x180f => true
  0x200b..=0x200f or 0x202a..=0x202e or 0x2060..=0x206f or 0x3164 or 0xfe00..=0xfe0f => true
  0xfeff or 0xffa0 or 0xfff0..=0xfff8 or 0x1bca0..=0x1bca3 or 0x1d173..=0x1d17a => true
  0xe0000..=0xe0fff => true
  0xa0 or 0x1680 or 0x2000..=0x200a or 0x202f or 0x205f or 0x3000 => true
  else              => false
}

fn verdict_on(text: Str) -> Text {
  _ = parse(text) catch e { return "{e}" }
  "accepted"
}

fn invisible_on(line: Int, code: Int) -> Text {
  "line {line}: the line has an invisible character, U+{code.hex(4).upper_ascii()}"
}

test "a name can have any character beyond ASCII that can be seen, and no other" {
  for code in u32(0x80)..=0x10ffff {
    char = Char.of(code) else continue
    expected: Text = if code is 0x85 | 0x2028 | 0x2029 {
      "line 1: a line has to end with LF or CR LF"
    } else if char.is_unsafe_to_print() {
      "line 1: the line has a control character"
    } else if cannot_be_seen(code) {
      invisible_on(1, code)
    } else {
      "accepted"
    }

    expect verdict_on("rating {char}") == expected
  }
}

test "an invisible character is refused anywhere before a comment, and nowhere in one" {
  char = each('\u{200b}', '\u{a0}', '\u{feff}', '\u{e0041}')
  record = each("model DISK part low=1 ", "2020-01-01..2020-01-09 N1 flew low=5\t", "")
  line = "{record}# a remark"
  for at in 0..=line.size {
    expect verdict_on("\n{line[..at]}{char}{line[at..]}")
      == if at <= record.size { invisible_on(2, Int(char)) } else { "accepted" }
  }
}

test "the first invisible character is named, unless the line has a control character" {
  expect verdict_on("2020-01-02 D\u{2060}1\u{ad} made\u{a0}as DISK") == invisible_on(1, 0x2060)
  expect verdict_on("\u{feff}\u{feff}rating paved") == invisible_on(1, 0xfeff)
  expect mistake_in("2020-01-02 D\u{200b}1\u{202e} overhauled") == :unprintable
}
