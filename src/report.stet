// What a kiosk says about its own parts.
import json { Json }
import ./words { Language, max_languages }

pub type Device = scanner | printer | audio

// An absent part was never fitted, so there's nothing to repair.
pub type Condition = working | broken | absent

pub type LanguagePacks = Map<Language, Condition> where it.size <= max_languages

// A language pack that isn't listed is absent.
pub data Parts {
  scanner: Condition,
  printer: Condition,
  audio: Condition,
  languages: LanguagePacks,
}

pub fn Parts.condition(self, device: Device) -> Condition {
  match device {
    :scanner => @scanner
    :printer => @printer
    :audio => @audio
  }
}

pub fn Parts.speaks(self, language: Str) -> Bool { @languages.get(language) is some(:working) }

// `heard` is the time at the server, since a kiosk's own clock may be wrong.
pub data Report { sequence: Size, heard: Moment, parts: Parts }
pub Report is Json

const silent_after = 2m

// A report from the future goes stale too, or setting the server's clock back would keep a dead
// kiosk alive.
pub fn Report.is_fresh(self, now: Moment) -> Bool {
  now - @heard <= silent_after and @heard - now <= silent_after
}
