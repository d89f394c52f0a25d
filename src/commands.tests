// Sets up a simulated machine, on which a test can run the real command.
import server/scenarios { write_file }
import ./main

pub const bells: [u8] = embed "../examples/bells.txt"
pub const ode: [u8] = embed "../examples/ode.txt"

// Each file is a name and its contents.
pub fn with_files(files: [(Str, [u8])], scene: fn()) {
  scenarios.run(main.main, autostart: false, () => {
    for (name, contents) in files { write_file(name, contents) }
    scene()
  })
}

pub fn with_example(scene: fn()) { with_files([("bells", bells), ("ode", ode)], scene) }
