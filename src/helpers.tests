// What several modules' tests share.
import ./rules { Rules, Strength }
import ./rules_file

pub const example_rules_bytes: [u8] = embed "../example/rules.txt"

pub const rinse: Strength = 1
pub const caustic: Strength = 2
pub const full: Strength = 3

pub fn example_rules_text() -> Text { example_rules_bytes.utf8() else panic("the example is text") }

pub fn example_rules() -> Rules { rules_file.parse(example_rules_text()) }
