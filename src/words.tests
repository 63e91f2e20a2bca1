// For tests that read what a screen says, and not how it's laid out.

pub fn single_spaced(text: Str) -> Text { text.words().list().join(" ") }
