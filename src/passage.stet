// A paragraph of the story. Its voice decides how it's drawn.

pub type Voice = narrator | typed | heading | aside | guest | refusal | success

pub data Passage { voice: Voice, text: Text }
