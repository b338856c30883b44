// What a visitor can do at a kiosk, as a manager describes it.
import json { Json }
import ./promises {
  can_finish, is_best_method, is_fully_working, method_works, title_has_every_method_language,
}
import ./report { Device, Parts }
import ./words { Language, Phrase, Translations, max_languages }

pub type Needs = List<Device> where it.size <= 3
pub type Languages = Set<Language> where 1 <= it.size <= max_languages

// One way to do a step. If it has no `languages`, it comes in all of its task's.
pub data Method { name: Phrase, needs: Needs, languages: Languages? = none }

// The first is the preferred method, and the rest are its substitutes, best first.
pub type Methods = List<Method> where 1 <= it.size <= 5

pub data Step { name: Phrase, methods: Methods }

pub type Steps = List<Step> where 1 <= it.size <= 20

// A task comes in the languages that its title does.
pub data Task { title: Translations, steps: Steps }
pub Task is Json

// The county's tasks, by id. They're frozen so that each menu shares them, and doesn't copy them.
pub type Catalog = Map<Text, Frozen<Task>>

fn Method.comes_in(self, language: Str) -> Bool { @languages?.has(language) else true }

fn Method.works(self, parts: Parts, language: Str) -> Bool {
  claim result == method_works(self, parts, language)

  @needs.all(device => parts.condition(device) is :working) and @comes_in(language)
}

// The first language that a method lists and the title lacks.
pub fn Task.stray_language(self) -> Text? {
  claim (result is none) == title_has_every_method_language(self)

  for step in @steps {
    for method in step.methods {
      for language in method.languages else continue {
        if not @title.has(language) { return language }
      }
    }
  }

  none
}

// Whether a kiosk with nothing wrong could do it, in some language.
pub fn Task.is_doable(self) -> Bool {
  claim every parts: Parts {
    if is_fully_working(parts, self) {
      result == any language, _ in @title { can_finish(self, parts, language) }
    }
  }

  @title.any((language, _) => {
    @steps.all(step => step.methods.any(method => method.comes_in(language)))
  })
}

// For each step, the position of the method to use. Any but 0 is a substitute.
pub type Plan = List<Size>

// Returns none if a kiosk with these parts couldn't take a visitor all the way through.
pub fn Task.plan(self, parts: Parts, language: Str) -> Plan? {
  claim (result is not none) == can_finish(self, parts, language)
  claim if result is some(plan) {
    plan.size == @steps.size
      and every at, step in @steps { is_best_method(step, plan[at], parts, language) }
  }

  if not @title.has(language) or not parts.speaks(language) { return none }
  var plan = Plan()
  for step in @steps {
    plan.push(try step.methods.find_where(method => method.works(parts, language)))
  }

  plan
}
