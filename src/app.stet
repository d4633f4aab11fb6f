// The state of the interface. This module knows nothing about the screen.

pub data App { seed: u32 }

pub fn App.new(seed: u32) -> App { App { seed } }
