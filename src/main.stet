// The command comes once there's a payday to calculate.
fn main() {}
