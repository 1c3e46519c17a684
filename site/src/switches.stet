// What the four buttons that stay on or off are set to.

// The volcano erupts by itself until the viewer takes over.
pub var is_restless = true
pub var shows_heat = false
pub var is_hurried = false
pub var is_paused = false

pub fn set_restless(is_on: Bool) { @is_restless = is_on }
pub fn set_heat(is_on: Bool) { @shows_heat = is_on }
pub fn set_hurried(is_on: Bool) { @is_hurried = is_on }
pub fn set_paused(is_on: Bool) { @is_paused = is_on }
