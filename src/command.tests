// What a test needs to run the real command on a simulated machine. Each test is with its subject.
import server/scenarios { CommandResult, read_file, run_command, write_file }
import ./main

pub fn with_tool(scene: fn()) { scenarios.run(main.main, autostart: false, scene) }

// Saves the design as design.json, and fits it to this size.
pub fn run_design(
  source: Str,
  size: Str,
  options: Str = "--pages out.pdf --preview out.svg",
) -> CommandResult {
  write_file("design.json", source)
  run_command("design.json --size {size} {options}")
}

pub fn read_output(path: Str) -> Text { read_file(path) else panic("it was written") }
