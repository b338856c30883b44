// What a visitor can do at a kiosk, as a manager describes it.
import json { Json }
import ./words { Language, Phrase, Translations, max_languages }

pub type Device = scanner | printer | audio

pub type Needs = List<Device> where it.size <= 3
pub type Languages = Set<Language> where 1 <= it.size <= max_languages

// One way to do a step. If it has no `languages`, it comes in all of its task's.
pub data Method { name: Phrase, needs: Needs, languages: Languages? = none }

// The first is the preferred method, and the rest are its substitutes, best first.
pub type Methods = List<Method> where 1 <= it.size <= 5

pub data Step { name: Phrase, methods: Methods }

pub type Steps = List<Step> where 1 <= it.size <= 20

// A task comes in the languages that its title does.
pub data Task { title: Translations, steps: Steps }
pub Task is Json
