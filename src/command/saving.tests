// Saving the picture, and what happens when it can't be saved.
import server/scenarios { CommandResult, read_file_bytes, run_command, write_file }
import ../main { expect_refusal, run_small, with_tool }

test "a picture is saved, even if it's all hatched or all one rate" with scenarios {
  with_tool(() => {
    expect run_small("--scale 1..1 --target 1 {each("4ms,6ms", "61s", "5ms")}").exit_code == 0
    expect read_file_bytes("map.ppm") is some(ppm) and ppm.starts_with("P6\n")
  })
}

test "a picture replaces the file of that name, but a refused command leaves it" with scenarios {
  with_tool(() => {
    expect run_small("--scale 1..2 --target 1 -o new.ppm 4ms").exit_code == 0
    picture_bytes = read_file_bytes("new.ppm") else panic("it was saved")
    longer = "x".repeat(picture_bytes.size + 1)
    write_file("map.ppm", longer)

    expect run_small("--scale 0.1..2 --target 1 4ns").exit_code == 2
    expect read_file_bytes("map.ppm") is some(kept) and kept == longer.bytes

    expect run_small("--scale 1..2 --target 1 4ms").exit_code == 0
    expect read_file_bytes("map.ppm") == picture_bytes
  })
}

test "a picture is saved whole or not at all, whatever fails" with scenarios {
  with_tool(() => {
    write_file("map.ppm", "an earlier picture")
    scenarios.check_all_or_nothing(
      "--scale 1..2 --slack 0..1ms --width 2 --height 2 --target 1 --levels 1 -o map.ppm 4ms"
    )
  })
}

test "a picture that can't be saved is an error" with scenarios {
  with_tool(() => {
    expect run_small("--scale 1..2 --target 1 -o missing/map.ppm 4ms") == CommandResult {
      exit_code: 1,
      stderr: "slack-map: \"missing/map.ppm\": no such file or folder\n",
    }
  })
}

test "a picture's name can't end in a slash" with scenarios {
  with_tool(() => {
    arguments = "--scale 0.5..2 --slack 0..10ms --target 150 -o maps/ 22.676us,1ms,1ms+300us"
    expect run_command(arguments) == CommandResult {
      exit_code: 1,
      stderr: "slack-map: \"maps/\": the path or the operation is invalid\n",
    }
  })
}

test "a wrong command line is reported before a missing folder" with scenarios {
  with_tool(() => {
    options = "--target 150 -o no/map.ppm"
    expect_refusal("--scale 0.1..1 --slack 0..10ms {options} 1ns", "at scale 0.1, a period of 1ns")
    expect_refusal("--scale 1..2 {options} 4ms 600000000s", "at scale 2, a period of 600000000s")
    expect_refusal("--scale 2..1 {options} 4ms", "--scale must be LOW..HIGH")
  })
}
