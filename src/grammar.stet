// The pieces that words are made of.

pub data Stem { form: Text, gloss: Text }
pub data Grammar { stems: Map<Text, Stem> }
