// Saving the pictures. test/outputs.sh and test/run.sh try real pipes, devices and links.
import file_details
import server/scenarios { CommandResult, main_host, read_file, run_command, write_file }
import ../main { all_files, expect_nothing_saved, with_tool }
import ../samples { round_one }
import ../setter
import ../svg_key
import ../svg_puzzle

test "both pictures are saved" with scenarios {
  with_tool(() => {
    expect run_command("-n 3 -s 5 --svg puzzle.svg --key-svg key.svg").exit_code == 0
    expect read_file("puzzle.svg") == svg_puzzle.picture(setter.make(3, :medium, 5))
    expect read_file("key.svg") == svg_key.picture(setter.make(3, :medium, 5), :seed(5))
  })
}

test "a picture that can't be saved is reported" with scenarios {
  with_tool(() => {
    expect run_command("-n 3 -s 5 --svg nowhere/puzzle.svg") == CommandResult {
      exit_code: 1,
      stderr: "crossnumber: \"nowhere/puzzle.svg\": no such file or folder\n",
    }
  })
}

test "a key that can't be saved leaves the old puzzle beside the old key" with scenarios {
  with_tool(() => {
    expect run_command("-s 1 --svg puzzle.svg --key-svg key.svg").exit_code == 0
    pair = (read_file("puzzle.svg"), read_file("key.svg"))
    expect run_command("-s 2 --svg puzzle.svg --key-svg missing/key.svg") == CommandResult {
      exit_code: 1,
      stderr: "crossnumber: \"missing/key.svg\": no such file or folder\n",
    }

    expect (read_file("puzzle.svg"), read_file("key.svg")) == pair
  })
}

test "a key that has a folder's name leaves no puzzle" with scenarios {
  with_tool(() => {
    write_file("answers/round1.svg", "old key\n")
    expect run_command("-s 2 -k --svg puzzle.svg --key-svg answers")
      == CommandResult { exit_code: 1, stderr: "crossnumber: \"answers\": it's a folder\n" }
    expect read_file("puzzle.svg") is none and read_file("answers/round1.svg") == "old key\n"
  })
}

test "whatever is wrong with either picture's name, no file is made or changed" with scenarios {
  bad = each(
    "missing/page.svg",
    "folder/old.svg/page.svg",
    "locked/old.svg",
    "locked/new.svg",
    "read-only.svg",
    "folder",
    "folder/",
    ".",
    "link-to-folder",
    "pipe",
  )

  good = each("folder/old.svg", "folder/new.svg")
  (puzzle, key) = each((good, bad), (bad, good))
  with_tool(() => {
    for folder in ["folder", "locked", "shut"] { write_file("{folder}/old.svg", "old") }
    write_file("read-only.svg", "old")
    main_host().run_function(() => {
      file_details.chmod("locked", 0o555)
      file_details.chmod("shut", 0)
      file_details.chmod("read-only.svg", 0o444)
      file_details.make_symlink("folder", "link-to-folder")
      file_details.make_pipe("pipe", 0o666)
    })

    expect_nothing_saved("-n 3 -g easy -s 2 -k --svg {puzzle} --key-svg {key}", bad)
  })
}

test "a disk with room for only one picture gets neither" with scenarios {
  made = setter.make(3, :easy, 2)
  sizes = [svg_puzzle.picture(made).size, svg_key.picture(made, :seed(2)).size]
  room = each(0, sizes[0], sizes[1], sizes.sum() - 1)
  with_tool(() => {
    for name in ["puzzle.svg", "key.svg"] { write_file(name, "") }
    main_host().edit_disk(disk => { disk.free_bytes = room })
    before = all_files()
    outcome = run_command("-n 3 -g easy -s 2 --svg puzzle.svg --key-svg key.svg")
    expect outcome.exit_code == 1 and outcome.stdout == "" and all_files() == before
  })
}

test "the key can't be saved over the puzzle" with scenarios {
  with_tool(() => {
    expect run_command("-n 3 -s 5 --svg page.svg --key-svg ./page.svg").exit_code == 2
    expect read_file("page.svg") is none

    write_file("key.svg", "old key\n")
    refusal = run_command("-s 2 --svg key.svg --key-svg key.svg")
    expect refusal.exit_code == 2 and refusal.stdout == "" and refusal.stderr.contains("separate")
    expect read_file("key.svg") == "old key\n"
  })
}

test "no picture is saved over the file, under any name" with scenarios {
  (source, picture) = each(
    ("round1.txt", "round1.txt"),
    ("round1.txt", "./round1.txt"),
    ("round1.txt", "link"),
    ("link", "round1.txt"),
  )

  with_tool(() => {
    write_file("round1.txt", round_one)
    main_host().run_function(() => file_details.make_symlink("round1.txt", "link"))
    outcome = run_command("--from {source} {each("--svg", "--key-svg")} {picture}")
    expect outcome.exit_code == 2 and outcome.stdout == "" and read_file("round1.txt") == round_one
    expect outcome.stderr.contains("a picture can't be saved over the --from file")
  })
}
