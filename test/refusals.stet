// Starts the built server with settings that it has to refuse. A scene has no memory limit to set.
import exec
import net
import ./client { save_tokens }

// The server prints a line as soon as it's listening.
fn check_refused(port: net.Port, memory: Setting, ring_seconds: Int = 30, grace_seconds: Int = 0) {
  command = client.server_command(port, ring_seconds, grace_seconds)
  start = exec.Start { settings: [exec.EnvVar { name: "STET_MEMORY", value: memory }] }
  result = exec.run(command, start, timeout: 30s)
  if result.status is not :exited(2) { panic("the server didn't exit with 2") }
  if not result.unchecked_output.is_empty() { panic("the server began to listen") }
}

fn main() {
  port = client.free_port()
  save_tokens(["ann"])
  check_refused(port, "63M")
  check_refused(port, "64M", ring_seconds: 0)
  check_refused(port, "64M", grace_seconds: 601)
}
