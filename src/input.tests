import system { FakeDisk }
import server/scenarios { CommandResult, run_command, start_command, write_file }
import ./commands/tool { output_of }
import ./main { with_tool }

test "a wrong line is refused while the input is still open" with scenarios {
  with_tool(() => {
    follower = start_command("follow")
    follower.type_text("hello\n")
    expect follower.wait_for_exit(1m) == 2
    expect follower.stderr().starts_with("brass: line 1: expected a heading")
  })
}

test "a mistake on any line gets the same message whether the input is still open or has ended" (
  at: u8,
  is_doubled: Bool,
) with scenarios {
  with_tool(() => {
    clock = each("", "--longitude 18.96 --zone +01:00 --summer second-fri-may,last-sun-oct ")
    var lines = output_of("plan 69.65 0 {clock}--from 2027-05-10 --to 2027-05-20")
      .lines()
      .filter_map(line => if line.is_blank() { none } else { some("{line}\n") })
    edit line = lines[at % lines.size]
    line = if is_doubled { line.repeat(2) } else { line.replace("\n", " and so on\n") }

    follower = start_command("follow")
    follower.type_text(lines.join(""))
    expect follower.wait_for_exit(1m) == 2 and follower.stdout() == ""
    expect follower.stderr() == run_command("follow", input: lines.join("")).stderr
  })
}

test "a file that several cores read is followed, and its lines are counted" with scenarios {
  with_tool(() => {
    printed = output_of("table 90 69.65 -t 600 --from 2027-01-01 --to 2056-12-31")
    expect printed.size > 2 * part_size
    write_file("sheets", printed)
    expect output_of("follow sheets") == printed

    write_file("sheets", printed + "hello")
    expect run_command("follow sheets").stderr.contains("line {printed.lines().size + 1}: expected")
  })
}

test "whatever read or write fails, the exit code says how much was printed" with scenarios {
  with_tool(() => {
    printed = output_of("table 90 -90 --from 2027-01-01 --to 2036-12-31")
    expect printed.size > 2 * part_size
    write_file("sheets", printed)
    simulate(() => {
      CommandResult { exit_code, stdout, stderr, .. } = run_command("follow sheets")
      match exit_code {
        0 => expect stdout == printed and stderr == ""
        2 => expect stdout == "" and stderr.starts_with("brass: \"sheets\": ")
        137 => expect printed.starts_with(stdout) and stderr == ""  // The simulation killed it.
        else => {
          expect exit_code == 3 and printed.starts_with(stdout)
          expect stderr.starts_with("brass: the output is incomplete")
        }
      }
    })
  })
}

test "a file that ends before its size, as when it's being replaced, is refused"
    with Fs, Disk, FileInfo, FileControl = FakeDisk.new() {
  Fs.files["sheets"] = List.filled(2 * part_size, u8('\n'))
  Disk.read_at.answer_next(:ok(0))
  expect read_sheets("sheets") fails io.Error { reason: :busy, .. }
}
