// For other modules' tests, which make names from text that isn't a literal.
pub fn name(text: Str) -> Name { Name.of(text) else panic("{text} isn't a name") }
