// The values that `--squares` and `--count` take, and their defaults.
import server/scenarios { CommandResult, run_command }
import ../main { refusal, with_tool }

fn bad_sizes() -> CommandResult {
  refusal(
    2,
    "--squares takes even numbers, at least 8, with commas between them and no spaces (see --help)",
  )
}

test "with no options, make gives one puzzle of 24 squares" with scenarios {
  with_tool(() => {
    drawing = run_command("make --bare").stdout
    expect drawing.count("#") == 24 and drawing.count("\n\n") == 1 and drawing.ends_with("\n\n")
  })
}

test "a size may have a plus or zeros before it, and the last --squares is used" with scenarios {
  with_tool(() => {
    expect run_command("make --seed 1 --squares {each("+16", "016", "24,30 --squares 16")}")
      == run_command("make --seed 1 --squares 16")
  })
}

// Any two of these side by side, or with a comma between them, may or may not be a list of sizes.
const size_scraps: List<Text> = [
  "", "0", "6", "8", "15", "16", "+", "-", " ", ",", ".", "x", "é", "99999999999999999999",
]

test "--squares takes any good list, and has one message for everything else" with scenarios {
  joint = each("", ",")
  with_tool(() => {
    for first in size_scraps {
      for second in size_scraps {
        value = "{first}{joint}{second}"
        is_good = value.split(',').all(part => {
          part.trim_prefix("+").parse_digits(10) is some(size) and size >= 8 and size % 2 == 0
        })

        // The list is read once the options are accepted, so no time goes on making puzzles.
        expect run_command("make '--squares={value}' --avoid missing")
          == if is_good { refusal(2, "\"missing\": no such file or folder") } else { bad_sizes() }
      }
    }
  })
}

test "a bad size is refused wherever it is in the list, before any size is tried" with scenarios {
  size = each("15", "25", "6", "-8", "", " 24", "24.0", "-+24", "9223372036854775808")

  // If 10 were tried before the bad size was seen, make would give up and exit with 1.
  sizes = each(size, "16,{size}", "16,24,{size}", "{size},16", "10,{size},16")
  with_tool(() => {
    expect run_command("make '--squares={sizes}' --seed 1") == bad_sizes()

    // As an argument of its own, this one would look like an option.
    if not sizes.starts_with("-+") {
      expect run_command("make --squares '{sizes}'") == bad_sizes()
    }
  })
}

test "--squares needs a value, and --count is at least 1" with scenarios {
  with_tool(() => {
    expect run_command("make --squares")
      == refusal(2, "--squares needs a value after it: N (see --help)")
    expect run_command("make --count 0") == refusal(2, "--count must be at least 1 (see --help)")
  })
}

test "the help shows how to give several sizes" with scenarios {
  with_tool(() => {
    expect run_command("make --help").stdout.contains("commas, as in 16,24,30 (24 by default)\n")
  })
}
