// Helpers for the tests in end_to_end/, which has a file for each topic. Those tests run the real
// main on a simulated machine.
import server/scenarios { CommandResult }

// Runs a scene on a machine that has the tool, and one file, named domino.
pub fn with_tool(scene: fn()) {
  scenarios.run(main, autostart: false, files: [("domino", "##\n")], scene)
}

// What a command gives if it stops with one message.
pub fn refusal(exit_code: u8, message: Str) -> CommandResult {
  CommandResult { exit_code, stderr: "twins: {message}\n" }
}

// What a command gives if it succeeds and prints this text.
pub fn lines(text: Str) -> CommandResult { CommandResult { stdout: "{text}\n" } }

// Returns a list of these shapes, which are written with a space between their rows.
pub fn list_of(shapes: [Str]) -> Text {
  shapes.map(rows => rows.replace(" ", "\n") + "\n\n").join("")
}

// What `--bare` prints for them.
pub fn bare(shapes: [Str]) -> CommandResult { CommandResult { stdout: list_of(shapes) } }

// Returns the number that comes right after some words.
pub fn number_after(words: Str, text: Str) -> Int {
  (_, some(rest)) = text.cut_text(words) else panic("the words weren't printed")
  rest[..rest.skip(0, ascii_set("-0123456789"))].to_int() else panic("expected a number")
}

// A small puzzle.
pub const hook = "###\n###\n..#\n..#\n"
