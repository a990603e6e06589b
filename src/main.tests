import server/scenarios

// Runs a scene: a test of the real server, on a simulated network, disk and clock. The folder
// scenes/ has a file of them for each subject.
pub fn with_server(scene: fn()) { scenarios.run(main, scene) }
