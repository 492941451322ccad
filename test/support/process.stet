// Starting and stopping the built server.
import exec
import settings

// Starts the server, and waits until it says that it's ready. `memory` is its STET_MEMORY.
pub fn start(memory: Setting? = none) -> exec.Child {
  program = settings.program("PROGRAM") else panic("PROGRAM isn't set")
  var options = exec.Start {
    output: :pipe,
    settings: [
      exec.EnvVar { name: "ADMIN_NAME", value: "root" },
      exec.EnvVar { name: "ADMIN_PASSWORD", value: "root password" },
    ],
    overrides: exec.any_environment(),
  }

  if memory is some(value) {
    options.settings.push(exec.EnvVar { name: "STET_MEMORY", value })
  }

  :started(server) = exec.start(program, options) else panic("the server didn't start")
  if Exec.stream(server, :output)?.next() is none { panic("the server didn't start") }
  server
}

pub fn restart(edit server: exec.Child, memory: Setting? = none) {
  _ = exec.stop(server, :kill, 0s)
  server = start(memory)
}

pub fn stop_cleanly(server: exec.Child, limit: Duration) {
  if exec.stop(server, :term, limit) is not :exited(0) { panic("the server didn't stop cleanly") }
}
