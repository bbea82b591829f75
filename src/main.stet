// plugcost: finds out what each of an application's plug-ins costs.

fn main() -> u8 { 0 }
