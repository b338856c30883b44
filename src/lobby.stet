// A lobby, as a manager describes it.
import json { Json }
import ./hours { Hours, Week, ZoneName }
import ./promises { keeps_hours_of }
import ./words { Phrase, Translations }

// Where staff help with any task that no kiosk can do. Every lobby has one.
pub data Desk { name: Phrase, directions: Translations }

pub data Lobby { name: Phrase, time_zone: ZoneName, hours: Week, desk: Desk }
pub Lobby is Json

pub fn Lobby.opening_hours(self) -> Hours { Hours(@time_zone, @hours) }

pub fn Lobby.is_open(self, at: Moment) -> Bool {
  claim keeps_hours_of(result, self, at)

  @opening_hours().is_open(at)
}
