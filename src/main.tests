// The tests of the whole program are in end_to_end/, and end_to_end/batches.tests shows how to add
// one. Only this file can name main, so it lends them a simulated machine that runs it.
import server/scenarios

pub fn on_machine(scene: fn()) { scenarios.run(main, autostart: false, scene) }
