// Every run of `make` names the seed that makes it again, even if it gives up.
import server/scenarios { CommandResult, run_command }
import ../main { number_after, with_tool }

test "a booklet names the seed that makes it again" with scenarios {
  with_tool(() => {
    booklet = run_command("make")
    seed = booklet.stdout.lines()[0].trim_prefix("PUZZLES (seed ").trim_suffix(")")
    expect run_command("make --seed {seed}") == booklet
  })
}

test "a bare run names the seed that it chose, which makes its shapes again" with scenarios {
  with_tool(() => {
    first = run_command("make --bare")
    seed = first.stderr.trim_prefix("twins: seed ").trim_suffix("\n")
    expect first.exit_code == 0 and first.stderr == "twins: seed {seed}\n"
    expect run_command("make --bare --seed {seed}") == CommandResult { stdout: first.stdout }
  })
}

test "any run of make can be made again from its options and what it printed" with scenarios {
  // The last two give up, one with some puzzles found and one with none.
  (kind, count, exit_code) = each(
    ("", 1, 0),
    ("--squares 30 --grade hard", 3, 0),
    ("--squares 24,16,24", 2, 0),
    ("--squares 8", 4, 1),
    ("--squares 10", 1, 1),
  )

  is_bare = each(false, true)
  given: Int? = each(none, -5, 1234567)
  options = "make {kind} {if is_bare { "--bare" } else { "" }}"
  with_tool(() => {
    first = run_command("{options} --count {count} {given.map(seed => "--seed {seed}") else ""}")
    seed = given else number_after("seed ", first.stdout + first.stderr)
    again = run_command("{options} --count {count} --seed {seed}")
    expect first.exit_code == exit_code
    if exit_code == 0 {
      expect again == CommandResult { stdout: first.stdout }
      expect first.stderr == if is_bare and given is none { "twins: seed {seed}\n" } else { "" }
    } else {
      expect again == first and first.stdout.is_empty() and first.stderr.count("\n") == 1
      expect number_after("with seed ", first.stderr) == seed

      found = number_after("found ", first.stderr)
      if found > 0 {
        fewer = run_command("{options} --count {found} --seed {seed}")
        expect fewer.exit_code == 0 and fewer.stderr.is_empty()
        expect fewer.stdout.count(if is_bare { "#" } else { "lands on" })
          == found * if is_bare { 8 } else { 1 }
      }
    }
  })
}

test "one chosen seed makes every size, and is named once" with scenarios {
  with_tool(() => {
    // These sizes are too far apart to have near copies.
    run = run_command("make --squares 16,24,34 --count 2 --bare")
    seed = number_after("seed ", run.stderr)
    alone = [16, 24, 34].map(
      size => run_command("make --squares {size} --count 2 --seed {seed} --bare").stdout
    )
    expect run == CommandResult { stdout: alone.join(""), stderr: "twins: seed {seed}\n" }
    expect run_command("make --squares 16,24,30").stdout.count("seed") == 1
  })
}

test "a run of several sizes that gives up names the seed that it chose" with scenarios {
  request = "make --squares 16,8 --count 4 {each("", "--bare")}"
  with_tool(() => {
    first = run_command(request)
    expect first.exit_code == 1 and first.stdout.is_empty() and first.stderr.count("seed") == 1
    expect run_command("{request} --seed {number_after("seed ", first.stderr)}") == first
  })
}
