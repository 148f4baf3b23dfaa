import ./letters { Letter, read_letters }
import ./level { Level }

pub fn row(text: Str) -> List<Letter> { read_letters(text) else panic("not letters: {text}") }

pub fn level_of(text: Str) -> Level { Level.read(text) else panic("not two words: {text}") }
