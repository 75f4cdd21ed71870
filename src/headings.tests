// The first line of each file.

pub const stopes_heading = "stope,fired_at,fired_tonnes,tolerance_tonnes\n"
pub const loads_heading = "load,drawn_at,loader,tonnes,stope\n"
