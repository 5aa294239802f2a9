// Runs the real main on a simulated machine, for the tests of whole runs.
import io
import server/scenarios { read_file }
import ./main

pub fn with_tool(scene: fn()) { scenarios.run(main.main, autostart: false, scene) }

// Every name on the disk, with its kind or its contents.
pub fn everything() -> Map<Text, Text?> {
  Map.of(io.walk(".", _ => true), entry => {
    kind = entry.stat.kind
    (entry.name.lower_ascii(), if kind == :file { read_file(entry.name) } else { kind.name })
  })
}
