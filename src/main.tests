// A scene runs the real main on a simulated network and clock. The scenes are in src/scenes/, with
// a file for each subject, except that those about reading times are in src/times.tests.
import server/scenarios

pub fn with_server(scenario: fn()) {
  scenarios.run(main, settings: ["--listen", "127.0.0.1:8090"], scenario)
}
