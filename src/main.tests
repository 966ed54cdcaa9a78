// These tests run the real main on a simulated machine.
import server/scenarios {
  CommandResult, check_concurrent, read_file, read_file_bytes, run_command, write_file,
}

fn with_tool(scene: fn()) {
  scenarios.run(
    main,
    autostart: false,
    files: [("a", `record r { n: u8 in 1..2 }`), ("b", `record r { m: u16be }`)],
    scene,
  )
}

fn refusal(exit_code: u8, message: Str) -> CommandResult {
  CommandResult { exit_code, stderr: "boundary-cases: {message}\n" }
}

test "it writes the files and both lists" with scenarios {
  with_tool(() => {
    stdout =
      "Files: 2 valid, 4 faulty\nRules tested: 3 of 3\nBoundaries and faults without a file: 0\n"
    expect run_command("a out") == CommandResult { stdout }
    expect read_file_bytes("out/2-valid.bin") is some([2])
    expect read_file_bytes("out/4-faulty-r.n.range.bin") is some([3])
    expect read_file("out/expected.tsv")?.lines().size == 7
    expect read_file("out/uncovered.tsv") == "kind\tuntested\treason\n"
  })
}

test "each exit code" with scenarios {
  with_tool(() => {
    write_file("bad", "record r \{\n  n: u7\n}")
    expect run_command("bad out") == refusal(1, "bad:2:6: `u7` isn't a record that's defined above")
    expect run_command("gone out") == refusal(2, "\"gone\": no such file or folder")
    expect run_command("a out --max-bytes 0").exit_code == 2

    small = run_command("b out --max-bytes 1")
    expect small.exit_code == 1 and small.stderr.contains("no valid file was found")
    expect run_command("a out") == refusal(2, "out isn't empty")
  })
}

test "two runs never mix their sets" with scenarios {
  with_tool(() => check_concurrent("a out", "b out"))
}

test "whatever fails, a folder with expected.tsv has the whole set" with scenarios {
  with_tool(() => {
    expect run_command("a good").exit_code == 0
    simulate(() => { _ = run_command("a out") })
    expected = read_file("out/expected.tsv") else return
    expect read_file("good/expected.tsv") == expected
    expect read_file("good/uncovered.tsv") == read_file("out/uncovered.tsv")
    for line in expected.lines()[1..] {
      name = line.cut('\t').0
      expect read_file_bytes("out/{name}") == read_file_bytes("good/{name}")
    }
  })
}
