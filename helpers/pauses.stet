// The tests and the scripts both use this, so it can't be in a .tests file.

import tasks

pub fn pause(time: Duration) { _ = tasks.sleep(time) }
