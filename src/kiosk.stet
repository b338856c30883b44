// One kiosk.
import json { Json }
import ./words { Id, Phrase, Translations }

// What a manager says about a kiosk. `directions` tell a visitor how to find it in its lobby.
pub data Setup { lobby: Id, name: Phrase, accessible: Bool, directions: Translations }
pub Setup is Json
