// These run the real main on a simulated machine. The scripts in test/ cover what needs real
// processes.
import codec
import file_details
import sha256
import system
import server/scenarios {
  CommandResult, check_all_or_nothing, check_concurrent, main_host, read_file, run_command,
  write_file,
}

fn with_tools(scene: fn()) {
  files: List<(Str, [u8])> = [("bin/sort", "sorts"), ("bin/cut", "cuts"), ("bin/wc", "counts")]
  scenarios.run(main, autostart: false, settings: ["PATH=bin"], files: files, () => {
    main_host().edit_disk(disk => {
      with Fs, Disk, FileInfo, FileControl = edit disk {
        for (path, _) in files {
          file_details.chmod(system.any_path(path), 0o755) catch e { panic("{e}") }
        }
      }
    })

    scene()
  })
}

test "a mistake approves and revokes nothing" with scenarios {
  with_tools(() => {
    expect run_command("approve -i ok sort") == CommandResult {}
    before = read_file("ok/approvals.json")
    expect run_command("approve -i ok cut nope")
      == CommandResult { exit_code: 2, stderr: "whichtools: \"nope\" isn't on the search path\n" }
    expect run_command("revoke -i ok sort cut")
      == CommandResult { exit_code: 2, stderr: "whichtools: \"cut\" isn't in the inventory\n" }
    expect run_command("approve -i ok bin/cut").exit_code == 2
    expect read_file("ok/approvals.json") == before
  })
}

test "a damaged inventory isn't overwritten" with scenarios {
  with_tools(() => {
    write_file("ok/approvals.json", "oops")
    expect run_command("approve -i ok sort").stderr.contains("approvals.json is damaged")
    expect read_file("ok/approvals.json") == "oops"
  })
}

test "check tells a changed tool from a damaged copy and from a tool that's gone" with scenarios {
  with_tools(() => {
    expect run_command("approve -i ok sort cut wc") == CommandResult {}
    expect run_command("check -i ok")
      == CommandResult { stdout: "cut: approved\nsort: approved\nwc: approved\n" }

    write_file("bin/cut", "CUTS")
    write_file("ok/copies/{codec.hex(sha256.sha256("sorts"))}", "SORTS")
    expect run_command("check -i ok") == CommandResult {
      exit_code: 1,
      stdout: "cut: changed since approval\nsort: its saved copy is missing or damaged\nwc: approved\n",
    }

    expect run_command("approve -i ok sort cut") == CommandResult {}
    expect run_command("check -i ok").exit_code == 0
    expect run_command("revoke -i ok sort cut") == CommandResult {}
    expect run_command("PATH=elsewhere check -i ok")
      == CommandResult { exit_code: 1, stdout: "wc: not on the search path\n" }
  })
}

test "a log that doesn't say which tools were missing is reported as having none" with scenarios {
  with_tools(() => {
    start = `{"record":"start","at":"2027-01-04T09:00:00Z","command":["./job"],"search_path":"bin","mode":"enforcing","inventory":{"folder":"/ok","approvals":{"total":{"path":"bin/total","sha256":"a807","approved_at":"2027-01-04T08:00:00Z"}}}}`
    end = `{"record":"end","at":"2027-01-04T09:00:01Z","ending":{"exited":0},"left_running":0,"new_tools":[]}`
    write_file("log", "{start}\n{end}\n")
    reported = run_command("report log")
    expect reported.exit_code == 0
    expect reported.stdout.contains(
      "Unused approvals\n  total\n\nWhat this report can't see\n  Calls"
    )
  })
}

test "whatever fails, an approval is saved whole or not at all" with scenarios {
  with_tools(() => {
    expect run_command("approve -i ok wc") == CommandResult {}
    check_all_or_nothing("approve -i ok sort cut", reads: ["check -i ok"])
  })
}

test "two changes to an inventory at once are both kept" with scenarios {
  other = each("approve -i ok sort cut", "revoke -i ok wc")
  with_tools(() => {
    expect run_command("approve -i ok wc") == CommandResult {}
    check_concurrent("approve -i ok sort", other, reads: ["check -i ok"])
  })
}
