// Everything that lives on the vine. It has nothing on the GPU, so it outlasts the loss of one.

pub const step_seconds = 1.0 / 60.0

pub type World { pub readonly time: F64 = 0.0 }

pub fn World.new() -> World { World {} }

pub fn World.step(edit self, seconds: F32) { @time += seconds }
