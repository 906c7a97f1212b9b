// The dialogs that cover the game, one at a time. panels/menu.stet draws them.

pub type Leaflet = playbill | help

pub var shown: Leaflet? = none

pub fn open(chosen: Leaflet) { @shown = chosen }

pub fn close() { @shown = none }
