// The first example in README.md runs as it's shown.

import server/scenarios { run_command, write_file }
import ../main { with_tool }

const readme: [u8] = embed "../../../README.md"
const records: [u8] = embed "../../../examples/one-disk.txt"

fn indented(text: Str) -> Text {
  text.lines().map(line => if line.is_empty() { "\n" } else { "    {line}\n" }).join("")
}

test "README.md shows its records, and what each release prints for them" with scenarios {
  (at, exit_code) = each(("2024-01-01", u8(0)), ("2024-02-01", u8(1)))
  with_tool(() => {
    expect readme.contains("\n\n{indented(records.utf8_lossy())}\n")

    write_file("examples/one-disk.txt", records)
    arguments = "release examples/one-disk.txt N1 --rating high --at {at}"
    outcome = run_command(arguments)
    expect outcome.exit_code == exit_code
    expect readme.contains(
      "    tmp/parts-life {arguments}\n\nIt prints:\n\n{indented(outcome.stdout)}\n"
    )
  })
}
