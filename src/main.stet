// The command, which has nothing to drive yet.
fn main() {}
