// How a refused start exits. The libraries choose the other codes: 1 for any other failure, such as
// a bad map, and 3 for a data folder that's in use. They also use 2 and 4, for the same purposes.
import error
import server/config

// The key, the options, the data folder and the map don't go together.
pub fn wrong_setup(take message: LogLine) -> error.Error { config.exit_error(2, message) }

pub fn damaged_store(take message: LogLine) -> error.Error { config.exit_error(4, message) }
