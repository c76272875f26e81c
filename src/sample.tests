// The setup that the tests share. Its table runs from 14 April 2021 to 13 April 2027.
import ./setup { Setup }

pub const setup_file: [u8] = embed "../example/team.txt"

pub fn team(more_lines: Str = "") -> Setup { setup.parse(setup_file.utf8_lossy() + more_lines) }
