// The kinds of text that the service accepts. Ids and languages are lower-case, so that each has
// only one spelling.
import ./promises { is_translation }

// Chosen by a manager, as in "upload-documents".
pub type Id = Text
  where 1 <= it.size <= 64 and is_slug(it), "must be 1 to 64 lower-case letters, digits and hyphens"

// A language tag, as in "es" or "zh-hant".
pub type Language = Text
  where 2 <= it.size <= 16 and is_slug(it), "must be a lower-case language tag, such as es"

pub type Phrase = Text
  where it.size <= 500 and not it.is_blank(), "must not be blank or over 500 bytes"

pub const max_languages = 30

// One phrase in several languages.
pub type Translations = Map<Language, Phrase>
  where 1 <= it.size <= max_languages, "must have 1 to 30 languages"

pub data Translated { language: Text, text: Text }

// Falls back on the first language that was listed, since some directions are better than none.
pub fn translate(phrase: Translations, language: Str) -> Translated {
  claim is_translation(result, phrase, language)

  if phrase.get(language) is some(text) { return Translated { language, text } }
  for first, text in phrase { return Translated { language: first, text } }
  panic("a phrase has at least one language")
}

fn is_slug(text: Str) -> Bool { text.bytes.all(byte => byte is 'a'..='z' | '0'..='9' | '-') }
