// The dialog that's open over the game, if there is one.

pub type Dialog = ponds | help

pub var shown: Dialog? = none

pub fn show(dialog: Dialog) { @shown = dialog }

pub fn close() { @shown = none }
