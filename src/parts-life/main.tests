// The command's arguments, and the files that it will read. Its other tests are in tests/, by
// subject.

import shlex
import server/scenarios { write_file }
import ./tests/samples {
  Sample, all_along, expect_refusal, flown_all_along, left_at_low, one_disk, printed, refused,
  release_after_short_flights, release_at_low, short_flights, summary,
}

pub const example: [u8] = embed "../../examples/fleet.txt"

pub fn with_tool(scene: fn()) {
  files: [(Str, [u8])] = [("fleet.txt", example)]
  scenarios.run(main, autostart: false, files: files, scene)
}

test "a rating that isn't one word gets no statement" with scenarios {
  with_tool(() => {
    one_disk.write([short_flights])
    rating = each("", "short, or 99,000 at long", "short.\nRELEASED:N2", "\u{1b}[2J")
    outcome = release_after_short_flights("--rating '{rating}'")
    expect outcome.exit_code == 2 and outcome.stdout == ""
  })
}

test "a statement is for one service, whatever is passed as the rating" (rating: Text)
    with scenarios {
  with_tool(() => {
    declaration = "rating {rating}"
    is_declared = (parts_life.parse(declaration).ratings == [rating]) catch _ { false }
    one_disk.write([short_flights, if is_declared { declaration } else { "" }])
    option = shlex.join(["--rating={rating}"])
    outcome = release_after_short_flights(option)
    plain = release_after_short_flights("--rating short").stdout
    is_blocked = rating == "high" or (is_word(rating) and not is_declared)
    expect (outcome.exit_code == 1) == is_blocked
    if outcome.exit_code == 0 {
      service = if rating == "low" { "short with engines at low" } else { "short" }
      expect outcome.stdout == plain.replace(service, rating)
      expect rating.words().list() == [rating]
    } else if not is_blocked {
      expect outcome.exit_code == 2 and outcome.stdout == ""
      expect rating.is_empty() or not rating.chars.all(char => char is '!'..='~')
    }
  })
}

fn cut_short(line: Int) -> Text {
  "line {line}: the last line has no line end, so the file may be cut short"
}

const nineteen_flights = "{one_disk.opening}\n{all_along} N1 flew low=19"

test "a file whose last line has no line end is refused, even if that's a comment" with scenarios {
  with_tool(() => {
    write_file("records.txt", nineteen_flights)
    expect_refusal(cut_short(10))
    write_file("records.txt", "{nineteen_flights}\n# the end")
    expect_refusal(cut_short(11))
  })
}

test "a file can end with LF or CR LF, or be empty, and a caller's text needs no line end"
    with scenarios {
  with_tool(() => {
    write_file("records.txt", "{nineteen_flights}{each("\n", "\r\n")}")
    statement = release_at_low()
    expect summary(statement) == left_at_low("19,981")

    fleet = Fleet.new(parts_life.parse(nineteen_flights))
    expect release(assess_one(fleet, "N1", read_moment("2024-01-01")), "low") is :released(same)
      and parts_life.statement_report(same) == statement.stdout

    for empty in ["", "\u{feff}"] {
      write_file("records.txt", empty)
      expect one_disk.ask("report")
        == printed("As of 2024-01-01\n\nNo life-limited parts.\n\nNo assemblies.\n\nNo gaps.")
    }
  })
}

test "a file with the wrong line ends is told so, and not that it's cut short" with scenarios {
  with_tool(() => {
    write_file("records.txt", "{nineteen_flights}\n".replace("\n", "\r"))
    expect_refusal("line 1: a line has to end with LF or CR LF")
    write_file("records.txt", "{nineteen_flights}\n\u{1a}")
    expect_refusal("line 11: the line has a control character")
  })
}

test "a cut file is refused as that, unless an earlier line has a control character"
    with scenarios {
  (line, message) = each(
    ("nonsense", cut_short(11)),
    ("2024-01-01 D1\u{200b} overhauled", cut_short(11)),
    ("2024-01-01 D1\u{1b} overhauled", "line 10: the line has a control character"),
  )

  with_tool(() => {
    write_file("records.txt", "{one_disk.opening}\n{line}\n{flown_all_along}")
    expect_refusal(message)
  })
}

test "wherever a file is cut inside a line, that line is refused" with scenarios {
  text = example.utf8_lossy().replace("\n", each("\n", "\r\n"))
  with_tool(() => {
    var line = 1
    for last, byte in text.bytes {
      write_file("records.txt", text[..last + 1])
      if byte == '\n' {
        expect one_disk.ask("report").exit_code == 0
        line += 1
      } else {
        expect one_disk.ask("report") == refused(cut_short(line))
      }
    }
  })
}

// D1 is worn out and scrapped, and a new disk is made on line 13 and takes its place.
fn replaced_by(serial: Str) -> Text {
  """
    {all_along} N1 flew low=20000
    2024-01-01 D1 removed from E1
    2024-01-01 D1 scrapped
    2024-01-01 {serial} made as DISK
    2024-01-01 {serial} installed in E1
    """
}

test "an invisible character doesn't bring a scrapped serial back as new" with scenarios {
  (char, code) =
    each(("\u{200b}", "200B"), ("\u{a0}", "00A0"), ("\u{ad}", "00AD"), ("\u{feff}", "FEFF"))
  with_tool(() => {
    one_disk.write([replaced_by("D1{char}")])
    expect_refusal("line 13: the line has an invisible character, U+{code}")
  })
}

test "any letter, an opening byte order mark and invisible characters in comments are accepted"
    with scenarios {
  with_tool(() => {
    marked = Sample { ..one_disk, opening: each("", "\u{feff}") + one_disk.opening }
    marked.write(["{replaced_by("Ø1")} # new\u{200b}\u{a0}disk"])
    expect summary(release_at_low()) == "20,000 flights left at low, limited by Ø1."
  })
}
